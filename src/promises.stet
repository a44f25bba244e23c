// What's promised of the parts, in the terms that arrange.stet and practice.stet use in their
// claims. Nothing here is run.
import ./arrangement { Arrangement, Part }
import ./backing { Shape, accompanies, groove }
import ./band { Player, Role }
import ./melody
import ./mend
import ./movement { Voicing }
import ./note { Note, in_order }
import ./pace { is_paced, min_gap }
import ./pitch { Pitch }
import ./refit
import ./roll { are_spaced, performs, rolls_are_spaced, rolls_long_notes }
import ./shortfall { lists_lacking, lists_misses, lists_rootless }
import ./song { Song, Tempo }
import ./voicing { is_smoothest }

// The player has time to get from each written note to the next.
pub spec fn has_time(part: Part, tempo: Tempo) -> Bool {
  is_paced(part.notes, min_gap(tempo, part.player.speed))
}

// The player has time for every stroke too, in a roll or not.
pub spec fn is_within_speed(part: Part, tempo: Tempo) -> Bool {
  has_time(part, tempo) and are_spaced(part.strokes, min_gap(tempo, part.player.speed))
}

spec fn is_played_at(part: Part, tempo: Tempo) -> Bool {
  in_order(part.notes) and part.strokes == roll.play(part.notes, tempo, part.player.speed)
}

// The rolls are for this tempo, and everyone but the unnamed lead has time for their notes at it.
pub spec fn is_arranged_for(parts: Arrangement, tempo: Tempo) -> Bool {
  every role: Role {
    is_played_at(parts.part(role), tempo) and (role == :lead or has_time(parts.part(role), tempo))
  } and every part in parts.named { is_played_at(part, tempo) and has_time(part, tempo) }
}

// The strokes play the written notes, on notes that the pan has. A note or a stroke has at most two
// pitches, and none comes on top of another, so two sticks are enough.
pub spec fn is_playable(part: Part, pan: [Pitch]) -> Bool {
  performs(part.strokes, part.notes)
    and in_order(part.notes)
    and are_spaced(part.strokes, 1)
    and every each in part.notes { pan.has(each.grip.low) and pan.has(each.grip.high) }
    and every stroke in part.strokes { pan.has(stroke.grip.low) and pan.has(stroke.grip.high) }
}

// Whichever chord is current when a stick lands, the note belongs to it.
spec fn never_clashes(part: Part, song: Song) -> Bool {
  every stroke in part.strokes {
    every span in song.tune.spans {
      if span.start <= stroke.at < span.end {
        span.chord.has(stroke.grip.low) and span.chord.has(stroke.grip.high)
      }
    }
  }
}

pub spec fn is_well_rolled(part: Part, song: Song, player: Player) -> Bool {
  rolls_long_notes(part.strokes, part.notes, player.speed)
    and rolls_are_spaced(part.strokes, min_gap(song.tempo, player.speed))
    and is_played_at(part, song.tempo)
}

pub spec fn is_good_backing(part: Part, song: Song, player: Player) -> Bool {
  part.player == player
    and is_playable(part, player.pan)
    and accompanies(part.notes, song.tune.spans, player.pan)
    and never_clashes(part, song)
    and is_within_speed(part, song.tempo)
    and is_well_rolled(part, song, player)
}

pub spec fn is_good_named_lead(part: Part, song: Song, player: Player) -> Bool {
  gap = min_gap(song.tempo, player.speed)
  part.player == player
    and melody.is_fitted(part.notes, song.tune.melody, player.pan, song.beats * 24, gap)
    and is_playable(part, player.pan)
    and is_within_speed(part, song.tempo)
    and is_well_rolled(part, song, player)
    and lists_lacking(part.left_out, song.tune.melody, player.pan)
}

// The part is the pattern, played in full on these shapes, but for the strokes that are too close
// to a weightier one for this player. Those are tied on or struck late, wherever they can be.
pub spec fn plays_pattern(
  part: Part,
  song: Song,
  player: Player,
  pattern: Str,
  shapes: [Shape?],
) -> Bool {
  lists_misses(part.missed, part.notes, song.tune.spans, shapes) and any full: [Note] {
    in_order(full)
      and backing.is_in_full(full, song.tune.spans, shapes, groove(song, pattern))
      and mend.is_mended(part.notes, full, song.tune.spans, min_gap(song.tempo, player.speed))
      and part.dropped == full.size - part.notes.size
      and lists_rootless(part.rootless, full, song.tune.spans, player.role)
      and if is_paced(full, min_gap(song.tempo, player.speed)) { part.notes == full }
  }
}

// The part plays the pattern in the same way, once the written shapes are on their own pan.
pub spec fn follows(
  part: Part,
  song: Song,
  player: Player,
  pattern: Str,
  written: [Shape?],
) -> Bool {
  written.size == song.tune.spans.size and any shapes: [Shape?] {
    shapes.size == written.size
      and every at, span in song.tune.spans {
        refit.is_refitted(shapes[at], written[at], span.chord, player)
      }
      and plays_pattern(part, song, player, pattern, shapes)
  }
}

// Each named player in this role starts from these shapes.
pub spec fn all_follow(
  named: [Part],
  song: Song,
  role: Role,
  pattern: Str,
  written: [Shape?],
) -> Bool {
  every part in named {
    if part.player.role == role { follows(part, song, part.player, pattern, written) }
  }
}

// The inner parts are on voicings that fill out the chords with the least movement, on the unnamed
// players' pans.
pub spec fn strum_smoothly(parts: Arrangement, song: Song) -> Bool {
  any voicings: [Voicing] {
    second = voicings.map(each => each.second.map(Shape.strummed))
    cello = voicings.map(each => each.cello.map(Shape.strummed))
    is_smoothest(voicings, song.tune.spans, song.player(:second).pan, song.player(:cello).pan)
      and plays_pattern(parts.second, song, song.player(:second), song.style.second, second)
      and plays_pattern(parts.cello, song, song.player(:cello), song.style.cello, cello)
      and all_follow(parts.named, song, :second, song.style.second, second)
      and all_follow(parts.named, song, :cello, song.style.cello, cello)
  }
}
