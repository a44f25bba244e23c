// Makes each player's part from a song.
import ./arrangement { Arrangement, Part }
import ./backing { Shape, groove }
import ./band { Player }
import ./melody
import ./mend
import ./pace { is_paced, min_gap }
import ./pitch { Pitch }
import ./promises {
  all_follow, follows, is_arranged_for, is_good_backing, is_good_named_lead, is_playable,
  is_well_rolled, is_within_speed, plays_pattern, strum_smoothly,
}
import ./refit
import ./roll
import ./shortfall
import ./song { Song }
import ./voicing

// The melody's notes that the lead pan lacks, from low to high.
pub data Unplayable { missing: List<Pitch> }

pub fn arrange(song: Song) -> Arrangement {
  claim fails == any each in song.tune.melody { not song.player(:lead).pan.has(each.grip.low) }
  claim if succeeds {
    result.lead.player == song.player(:lead)
      and result.lead.notes == song.tune.melody
      and is_playable(result.lead, song.player(:lead).pan)
      and is_well_rolled(result.lead, song, song.player(:lead))
  }

  claim if succeeds and is_paced(song.tune.melody, min_gap(song.tempo, song.player(:lead).speed)) {
    is_within_speed(result.lead, song.tempo)
  }

  claim if succeeds {
    is_good_backing(result.second, song, song.player(:second))
      and is_good_backing(result.cello, song, song.player(:cello))
      and is_good_backing(result.bass, song, song.player(:bass))
  }

  // The band plays its style's rhythms, and nobody is thinned more than they need to be.
  claim if succeeds {
    strum_smoothly(result, song)
      and plays_pattern(result.bass, song, song.player(:bass), song.style.bass, bass_shapes(song))
      and all_follow(result.named, song, :bass, song.style.bass, bass_shapes(song))
  }

  // Every named player has a part, which they can play on their own pan and at their own speed.
  claim if succeeds {
    result.named.size == song.named.size and every at, player in song.named {
      if player.role == :lead {
        is_good_named_lead(result.named[at], song, player)
      } else {
        is_good_backing(result.named[at], song, player)
      }
    }
  }

  claim if succeeds { is_arranged_for(result, song.tempo) }

  lead = lead_part(song)
  spans = song.tune.spans
  voicings = voicing.choose(spans, song.player(:second).pan, song.player(:cello).pan)
  second_shapes = voicings.map(each => each.second.map(Shape.strummed))
  cello_shapes = voicings.map(each => each.cello.map(Shape.strummed))
  bass_line = bass_shapes(song)
  Arrangement {
    lead,
    second: backing_part(song, song.player(:second), song.style.second, second_shapes),
    cello: backing_part(song, song.player(:cello), song.style.cello, cello_shapes),
    bass: backing_part(song, song.player(:bass), song.style.bass, bass_line),
    named: song.named.map(player => match player.role {
      :lead => named_lead_part(song, player)
      :second => named_backing_part(song, player, song.style.second, second_shapes)
      :cello => named_backing_part(song, player, song.style.cello, cello_shapes)
      :bass => named_backing_part(song, player, song.style.bass, bass_line)
    }),
  }
}

fn bass_shapes(song: Song) -> List<Shape?> {
  song.tune.spans.map(span => backing.bass_shape(span.chord, song.player(:bass).pan))
}

fn lead_part(song: Song) -> Part {
  player = song.player(:lead)
  notes = song.tune.melody
  missing = shortfall.lacking_pitches(notes, player.pan)
  if not missing.is_empty() { fail Unplayable { missing } }
  Part { player, notes, strokes: roll.play(notes, song.tempo, player.speed) }
}

fn named_lead_part(song: Song, player: Player) -> Part {
  claim is_good_named_lead(result, song, player)

  written = song.tune.melody
  notes = melody.fit(written, player.pan, song.bar_ticks(), min_gap(song.tempo, player.speed))
  Part {
    player,
    notes,
    strokes: roll.play(notes, song.tempo, player.speed),
    dropped: written.count(each => player.pan.has(each.grip.low)) - notes.size,
    left_out: shortfall.lacking_pitches(written, player.pan),
  }
}

// `written` has the shapes of the unnamed player in the same role.
fn named_backing_part(song: Song, player: Player, pattern: Str, written: [Shape?]) -> Part {
  require written.size == song.tune.spans.size
  claim is_good_backing(result, song, player)
  claim follows(result, song, player, pattern, written)

  spans = song.tune.spans
  shapes = List.filled_by(spans.size, at => refit.shape(written[at], spans[at].chord, player))
  backing_part(song, player, pattern, shapes)
}

fn backing_part(song: Song, player: Player, pattern: Str, shapes: [Shape?]) -> Part {
  require shapes.size == song.tune.spans.size
  proved require every at, span in song.tune.spans {
    backing.shape_suits(shapes[at], player.pan, span.chord)
  }

  claim is_good_backing(result, song, player)
  claim plays_pattern(result, song, player, pattern, shapes)

  spans = song.tune.spans
  full = backing.part(spans, shapes, groove(song, pattern), proof_only(player.pan))
  notes = mend.thin_and_mend(full, spans, min_gap(song.tempo, player.speed), proof_only(player.pan))
  Part {
    player,
    notes,
    strokes: roll.play(notes, song.tempo, player.speed),
    dropped: full.size - notes.size,
    missed: shortfall.missed_chords(notes, spans, shapes),
    sat_out: shortfall.sat_out_chords(spans, shapes),
    rootless: if player.role == :bass { shortfall.rootless_chords(full, spans) } else { [] },
  }
}
