// Makes each player's part from a song.
import ./arrangement { Arrangement, Part }
import ./backing { Shape, accompanies }
import ./band { Player, Role }
import ./melody
import ./mend
import ./movement { Voicing }
import ./note { Note, in_order }
import ./pace { is_paced, min_gap }
import ./pitch { Pitch }
import ./refit
import ./rhythm { Groove }
import ./roll { are_spaced, performs, rolls_are_spaced, rolls_long_notes }
import ./shortfall { lists_lacking, lists_misses, lists_rootless }
import ./song { Song, Tempo }
import ./voicing { is_smoothest }

// The melody's notes that the lead pan lacks, from low to high.
pub data Unplayable { missing: List<Pitch> }

// The strokes play the written notes, on notes that the pan has. A note or a stroke has at most two
// pitches, and none comes on top of another, so two sticks are enough.
spec fn is_playable(part: Part, pan: [Pitch]) -> Bool {
  performs(part.strokes, part.notes)
    and in_order(part.notes)
    and are_spaced(part.strokes, 1)
    and every each in part.notes { pan.has(each.grip.low) and pan.has(each.grip.high) }
    and every stroke in part.strokes { pan.has(stroke.grip.low) and pan.has(stroke.grip.high) }
}

// Whichever chord is current when a stick lands, the note belongs to it.
spec fn never_clashes(part: Part, song: Song) -> Bool {
  every stroke in part.strokes {
    every span in song.tune.spans {
      if span.start <= stroke.at < span.end {
        span.chord.has(stroke.grip.low) and span.chord.has(stroke.grip.high)
      }
    }
  }
}

spec fn is_within_speed(part: Part, song: Song, player: Player) -> Bool {
  are_spaced(part.strokes, min_gap(song.tempo, player.speed)) and has_time(part, song.tempo)
}

spec fn is_well_rolled(part: Part, song: Song, player: Player) -> Bool {
  rolls_long_notes(part.strokes, part.notes, player.speed)
    and rolls_are_spaced(part.strokes, min_gap(song.tempo, player.speed))
    and is_played_at(part, song.tempo)
}

spec fn is_played_at(part: Part, tempo: Tempo) -> Bool {
  in_order(part.notes) and part.strokes == roll.play(part.notes, tempo, part.player.speed)
}

pub spec fn has_time(part: Part, tempo: Tempo) -> Bool {
  is_paced(part.notes, min_gap(tempo, part.player.speed))
}

// The rolls are for this tempo, and everyone but the unnamed lead has time for their notes at it.
pub spec fn is_arranged_for(parts: Arrangement, tempo: Tempo) -> Bool {
  every role: Role {
    is_played_at(parts.part(role), tempo) and (role == :lead or has_time(parts.part(role), tempo))
  } and every part in parts.named { is_played_at(part, tempo) and has_time(part, tempo) }
}

spec fn is_good_backing(part: Part, song: Song, player: Player) -> Bool {
  part.player == player
    and is_playable(part, player.pan)
    and accompanies(part.notes, song.tune.spans, player.pan)
    and never_clashes(part, song)
    and is_within_speed(part, song, player)
    and is_well_rolled(part, song, player)
}

// The part is the pattern, played in full on these shapes, but for the strokes that are too close
// to a weightier one for this player. Those are tied on or struck late, wherever they can be.
spec fn is_fitted(part: Part, song: Song, player: Player, pattern: Str, shapes: [Shape?]) -> Bool {
  lists_misses(part.missed, part.notes, song.tune.spans, shapes) and any full: [Note] {
    in_order(full)
      and backing.is_in_full(full, song.tune.spans, shapes, groove(song, pattern))
      and mend.is_mended(part.notes, full, song.tune.spans, min_gap(song.tempo, player.speed))
      and part.dropped == full.size - part.notes.size
      and lists_rootless(part.rootless, full, song.tune.spans, player.role)
      and if is_paced(full, min_gap(song.tempo, player.speed)) { part.notes == full }
  }
}

// The part is fitted to its player in the same way, once the written shapes are on their own pan.
spec fn follows(part: Part, song: Song, player: Player, pattern: Str, written: [Shape?]) -> Bool {
  written.size == song.tune.spans.size and any shapes: [Shape?] {
    shapes.size == written.size
      and every at, span in song.tune.spans {
        refit.is_refitted(shapes[at], written[at], span.chord, player)
      }
      and is_fitted(part, song, player, pattern, shapes)
  }
}

// Each named player in this role starts from these shapes.
spec fn all_follow(named: [Part], song: Song, role: Role, pattern: Str, written: [Shape?]) -> Bool {
  every part in named {
    if part.player.role == role { follows(part, song, part.player, pattern, written) }
  }
}

spec fn is_good_named_lead(part: Part, song: Song, player: Player) -> Bool {
  gap = min_gap(song.tempo, player.speed)
  part.player == player
    and melody.is_fitted(part.notes, song.tune.melody, player.pan, song.beats * 24, gap)
    and is_playable(part, player.pan)
    and is_within_speed(part, song, player)
    and is_well_rolled(part, song, player)
    and lists_lacking(part.left_out, song.tune.melody, player.pan)
}

// The inner parts are on voicings that fill out the chords with the least movement, on the unnamed
// players' pans.
spec fn strum_smoothly(parts: Arrangement, song: Song) -> Bool {
  any voicings: [Voicing] {
    second = voicings.map(each => each.second.map(Shape.strummed))
    cello = voicings.map(each => each.cello.map(Shape.strummed))
    is_smoothest(voicings, song.tune.spans, song.player(:second).pan, song.player(:cello).pan)
      and is_fitted(parts.second, song, song.player(:second), song.style.second, second)
      and is_fitted(parts.cello, song, song.player(:cello), song.style.cello, cello)
      and all_follow(parts.named, song, :second, song.style.second, second)
      and all_follow(parts.named, song, :cello, song.style.cello, cello)
  }
}

pub fn arrange(song: Song) -> Arrangement {
  claim fails == any each in song.tune.melody { not song.player(:lead).pan.has(each.grip.low) }
  claim if succeeds {
    result.lead.player == song.player(:lead)
      and result.lead.notes == song.tune.melody
      and is_playable(result.lead, song.player(:lead).pan)
      and is_well_rolled(result.lead, song, song.player(:lead))
  }

  claim if succeeds and is_paced(song.tune.melody, min_gap(song.tempo, song.player(:lead).speed)) {
    is_within_speed(result.lead, song, song.player(:lead))
  }

  claim if succeeds {
    is_good_backing(result.second, song, song.player(:second))
      and is_good_backing(result.cello, song, song.player(:cello))
      and is_good_backing(result.bass, song, song.player(:bass))
  }

  // The band plays its style's rhythms, and nobody is thinned more than they need to be.
  claim if succeeds {
    strum_smoothly(result, song)
      and is_fitted(result.bass, song, song.player(:bass), song.style.bass, bass_shapes(song))
      and all_follow(result.named, song, :bass, song.style.bass, bass_shapes(song))
  }

  // Every named player has a part, which they can play on their own pan and at their own speed.
  claim if succeeds {
    result.named.size == song.named.size and every at, player in song.named {
      if player.role == :lead {
        is_good_named_lead(result.named[at], song, player)
      } else {
        is_good_backing(result.named[at], song, player)
      }
    }
  }

  claim if succeeds { is_arranged_for(result, song.tempo) }

  lead = lead_part(song)
  spans = song.tune.spans
  voicings = voicing.choose(spans, song.player(:second).pan, song.player(:cello).pan)
  second_shapes = voicings.map(each => each.second.map(Shape.strummed))
  cello_shapes = voicings.map(each => each.cello.map(Shape.strummed))
  bass_line = bass_shapes(song)
  Arrangement {
    lead,
    second: backing_part(song, song.player(:second), song.style.second, second_shapes),
    cello: backing_part(song, song.player(:cello), song.style.cello, cello_shapes),
    bass: backing_part(song, song.player(:bass), song.style.bass, bass_line),
    named: song.named.map(player => match player.role {
      :lead => named_lead_part(song, player)
      :second => named_backing_part(song, player, song.style.second, second_shapes)
      :cello => named_backing_part(song, player, song.style.cello, cello_shapes)
      :bass => named_backing_part(song, player, song.style.bass, bass_line)
    }),
  }
}

fn bass_shapes(song: Song) -> List<Shape?> {
  song.tune.spans.map(span => backing.bass_shape(span.chord, song.player(:bass).pan))
}

fn lead_part(song: Song) -> Part {
  player = song.player(:lead)
  notes = song.tune.melody
  missing = shortfall.lacking_pitches(notes, player.pan)
  if not missing.is_empty() { fail Unplayable { missing } }
  Part { player, notes, strokes: roll.play(notes, song.tempo, player.speed) }
}

fn named_lead_part(song: Song, player: Player) -> Part {
  claim is_good_named_lead(result, song, player)

  written = song.tune.melody
  notes = melody.fit(written, player.pan, song.bar_ticks(), min_gap(song.tempo, player.speed))
  Part {
    player,
    notes,
    strokes: roll.play(notes, song.tempo, player.speed),
    dropped: written.count(each => player.pan.has(each.grip.low)) - notes.size,
    left_out: shortfall.lacking_pitches(written, player.pan),
  }
}

// `written` has the shapes of the unnamed player in the same role.
fn named_backing_part(song: Song, player: Player, pattern: Str, written: [Shape?]) -> Part {
  require written.size == song.tune.spans.size
  claim is_good_backing(result, song, player)
  claim follows(result, song, player, pattern, written)

  spans = song.tune.spans
  shapes = List.filled_by(spans.size, at => refit.shape(written[at], spans[at].chord, player))
  backing_part(song, player, pattern, shapes)
}

fn backing_part(song: Song, player: Player, pattern: Str, shapes: [Shape?]) -> Part {
  require shapes.size == song.tune.spans.size
  proved require every at, span in song.tune.spans {
    backing.shape_suits(shapes[at], player.pan, span.chord)
  }

  claim is_good_backing(result, song, player)
  claim is_fitted(result, song, player, pattern, shapes)

  spans = song.tune.spans
  full = backing.part(spans, shapes, groove(song, pattern), proof_only(player.pan))
  notes = mend.thin_and_mend(full, spans, min_gap(song.tempo, player.speed), proof_only(player.pan))
  Part {
    player,
    notes,
    strokes: roll.play(notes, song.tempo, player.speed),
    dropped: full.size - notes.size,
    missed: shortfall.missed_chords(notes, spans, shapes),
    sat_out: shortfall.sat_out_chords(spans, shapes),
    rootless: if player.role == :bass { shortfall.rootless_chords(full, spans) } else { [] },
  }
}

fn groove(song: Song, pattern: Str) -> Groove {
  Groove { pattern, bar_ticks: song.bar_ticks(), ending: ending(song) }
}

// The band holds its notes once the last bar, the last chord and the melody's last note have begun.
fn ending(song: Song) -> Int {
  last_bar = song.tune.length - song.bar_ticks()
  max(last_bar, max(song.tune.spans.last()?.start else 0, song.tune.melody.last()?.start else 0))
}
