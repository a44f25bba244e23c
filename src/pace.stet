// Keeps a part within its player's speed.
import ./band { Speed }
import ./note { Note, in_order, ticks_per_beat }
import ./song { Tempo }

// The fewest ticks that a player needs between one stroke and the next.
pub fn min_gap(tempo: Tempo, speed: Speed) -> Int {
  // A tick lasts 60 / (24 * tempo) seconds, and a stroke takes 1 / speed.
  claim every ticks: Int { (ticks >= result) == (ticks * 60 * speed >= 24 * tempo) }
  claim result > 0

  (tempo * ticks_per_beat).ceil_div(60 * speed)
}

pub spec fn is_paced(notes: [Note], gap: Int) -> Bool {
  every at in 1..notes.size { notes[at].start - notes[at - 1].start >= gap }
}

// Where two notes are too close, drops the one of less weight, or else the later one.
pub fn thin(notes: [Note], gap: Int) -> List<Note> {
  proved require in_order(notes)
  claim in_order(result) and is_paced(result, gap)
  claim every kept in result { notes.has(kept) }

  // Thinning never silences a part, or takes anything from a player who could manage it.
  claim result.is_empty() == notes.is_empty()
  claim if is_paced(notes, gap) { result == notes }

  var kept = List<Note>()
  for next in notes {
    if kept.last() is some(last) and next.start - last.start < gap {
      if next.weight > last.weight { kept[kept.size - 1] = next }
    } else {
      kept.push(next)
    }
  }

  kept
}
