// Plays an arrangement at a tempo other than the one that it was arranged for.
import ./arrange { Arrangement, Part }
import ./roll
import ./song { Tempo }

// The notes stay as they're printed. Only the rolls change, so that they neither drag nor rush.
pub fn at_tempo(parts: Arrangement, tempo: Tempo) -> Arrangement {
  Arrangement {
    lead: rerolled(parts.lead, tempo),
    second: rerolled(parts.second, tempo),
    cello: rerolled(parts.cello, tempo),
    bass: rerolled(parts.bass, tempo),
    named: parts.named.map(part => rerolled(part, tempo)),
  }
}

fn rerolled(part: Part, tempo: Tempo) -> Part {
  Part { ..part, strokes: roll.play(part.notes, tempo, part.player.speed) }
}
