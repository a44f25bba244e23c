// Plays an arrangement at a tempo other than the one that it was arranged for.
import ./arrange { Arrangement, Part }
import ./band { Player }
import ./note { ticks_per_beat }
import ./roll
import ./song { Tempo }

// The player with the lowest limit, and the fastest tempo at which they can play their part.
pub data TooFast { player: Player, limit: Int }

// The notes stay as they're printed. Only the rolls change, so that they neither drag nor rush.
pub fn at_tempo(parts: Arrangement, tempo: Tempo) -> Arrangement {
  // The melody may ask more of the unnamed lead than they can play, but nobody else may be hurried.
  others = parts.everyone()[1..]
  slowest = others.min_by(fastest_tempo) else panic("a band has four players")
  limit = fastest_tempo(slowest)
  if tempo > limit { fail TooFast { player: slowest.player, limit } }

  Arrangement {
    lead: rerolled(parts.lead, tempo),
    second: rerolled(parts.second, tempo),
    cello: rerolled(parts.cello, tempo),
    bass: rerolled(parts.bass, tempo),
    named: parts.named.map(part => rerolled(part, tempo)),
  }
}

// The fastest tempo, up to 300, at which the player has time to get from each note to the next.
fn fastest_tempo(part: Part) -> Int {
  var limit = 300
  for at in 1..part.notes.size {
    gap = part.notes[at].start - part.notes[at - 1].start
    limit = min(limit, gap * 60 * part.player.speed / ticks_per_beat)
  }

  limit
}

fn rerolled(part: Part, tempo: Tempo) -> Part {
  Part { ..part, strokes: roll.play(part.notes, tempo, part.player.speed) }
}
