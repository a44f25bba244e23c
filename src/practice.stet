// Plays an arrangement at a tempo other than the one that it was arranged for.
import ./arrangement { Arrangement, Part }
import ./band { Player, Role }
import ./note { in_order }
import ./pace { min_gap }
import ./promises { has_time, is_arranged_for, is_within_speed }
import ./roll { performs, rolls_are_spaced, rolls_long_notes }
import ./song { Tempo, max_tempo }

// The player with the lowest limit, and the fastest tempo at which they can play their part.
pub data TooFast { player: Player, limit: Int }

// The strokes play just the printed notes, and roll them as a song written at this tempo would.
spec fn is_replayed(played: Part, printed: Part, tempo: Tempo) -> Bool {
  speed = printed.player.speed
  played == Part { ..printed, strokes: roll.play(printed.notes, tempo, speed) }
    and performs(played.strokes, printed.notes)
    and rolls_long_notes(played.strokes, printed.notes, speed)
    and rolls_are_spaced(played.strokes, min_gap(tempo, speed))
}

// The notes stay as they're printed. Only the rolls change, so that they neither drag nor rush.
pub fn at_tempo(parts: Arrangement, tempo: Tempo) -> Arrangement {
  proved require every role: Role { in_order(parts.part(role).notes) }
  proved require every part in parts.named { in_order(part.notes) }
  claim succeeds
    == (every role: Role { role == :lead or has_time(parts.part(role), tempo) }
      and every part in parts.named { has_time(part, tempo) })

  claim if succeeds {
    result.named.size == parts.named.size
      and every role: Role { is_replayed(result.part(role), parts.part(role), tempo) }
      and every at, part in parts.named { is_replayed(result.named[at], part, tempo) }
  }

  claim if succeeds {
    every role: Role { role == :lead or is_within_speed(result.part(role), tempo) }
      and every part in result.named { is_within_speed(part, tempo) }
  }

  // The tempo that they were arranged for changes nothing, and a slower one is never too fast.
  claim if is_arranged_for(parts, tempo) { succeeds and result == parts }
  claim every own: Tempo {
    if is_arranged_for(parts, own) and tempo <= own { succeeds }
  }

  // The melody may ask more of the unnamed lead than they can play, but nobody else may be hurried.
  others = parts.all_but_unnamed_lead()
  slowest = others.min_by(tempo_limit) else panic("a band has four players")
  limit = tempo_limit(slowest)
  if tempo > limit { fail TooFast { player: slowest.player, limit } }

  Arrangement {
    lead: rerolled(parts.lead, tempo),
    second: rerolled(parts.second, tempo),
    cello: rerolled(parts.cello, tempo),
    bass: rerolled(parts.bass, tempo),
    named: parts.named.map(part => rerolled(part, tempo)),
  }
}

// The fastest tempo, of those that a song can have, at which the player has time to get from each
// note to the next.
fn tempo_limit(part: Part) -> Int {
  proved require in_order(part.notes)
  claim every tempo: Tempo { (tempo <= result) == has_time(part, tempo) }

  var limit = max_tempo
  for at in 1..part.notes.size {
    gap = part.notes[at].start - part.notes[at - 1].start
    limit = min(limit, pace.fastest_tempo(gap, part.player.speed))
  }

  limit
}

fn rerolled(part: Part, tempo: Tempo) -> Part {
  proved require in_order(part.notes)
  claim is_replayed(result, part, tempo)
  claim if has_time(part, tempo) { is_within_speed(result, tempo) }

  Part { ..part, strokes: roll.play(part.notes, tempo, part.player.speed) }
}
