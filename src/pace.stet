// Keeps a part within its player's speed.
import ./band { Speed }
import ./note { Note, in_order, ticks_per_beat }
import ./song { Tempo }

// The fewest ticks that a player needs between one stroke and the next.
pub fn min_gap(tempo: Tempo, speed: Speed) -> Int {
  // A tick lasts 60 / (24 * tempo) seconds, and a stroke takes 1 / speed.
  claim every ticks: Int { (ticks >= result) == (ticks * 60 * speed >= 24 * tempo) }
  claim result > 0

  (tempo * ticks_per_beat).ceil_div(60 * speed)
}

// The inverse of `min_gap`: the fastest tempo at which a player has time for two strokes that are
// `gap` ticks apart. It may be outside the range that a song can have.
pub fn fastest_tempo(gap: Int, speed: Speed) -> Int {
  claim every tempo: Tempo { (tempo <= result) == (gap >= min_gap(tempo, speed)) }

  gap * 60 * speed / ticks_per_beat
}

pub spec fn is_paced(notes: [Note], gap: Int) -> Bool {
  every at in 1..notes.size { notes[at].start - notes[at - 1].start >= gap }
}

// The two are too close to play both, and the winner has more weight, or as much and comes first.
pub spec fn displaces(winner: Note, loser: Note, gap: Int) -> Bool {
  -gap < winner.start - loser.start < gap
    and (winner.weight > loser.weight
      or winner.weight == loser.weight and winner.start < loser.start)
}

spec fn stays_or_yields(each: Note, kept: [Note], gap: Int) -> Bool {
  any winner in kept { winner == each or displaces(winner, each, gap) }
}

// What's kept can be played, and no note that was dropped could be put back.
pub spec fn is_thinning(kept: [Note], notes: [Note], gap: Int) -> Bool {
  is_paced(kept, gap)
    and every each in kept { notes.has(each) }
    and every each in notes { stays_or_yields(each, kept, gap) }
}

// Where two notes are too close, drops the one of less weight, or else the later one.
pub fn thin(notes: [Note], gap: Int) -> List<Note> {
  proved require in_order(notes)
  claim in_order(result) and is_thinning(result, notes, gap)

  // Thinning never silences a part, or takes anything from a player who could manage it.
  claim result.is_empty() == notes.is_empty()
  claim if is_paced(notes, gap) { result == notes }

  // This takes two passes, since a note mustn't give way to a later one that's then dropped too.
  yield_to_later(yield_to_earlier(notes, gap), gap)
}

// Of any two notes that are too close, the later has more weight.
spec fn rises(notes: [Note], gap: Int) -> Bool {
  every later in 0..notes.size {
    every earlier in 0..later {
      notes[later].start - notes[earlier].start >= gap
        or notes[later].weight > notes[earlier].weight
    }
  }
}

fn yield_to_earlier(notes: [Note], gap: Int) -> List<Note> {
  proved require in_order(notes)
  claim in_order(result) and rises(result, gap)
  claim every each in result { notes.has(each) }
  claim every each in notes {
    any winner in result {
      winner == each or winner.start < each.start and displaces(winner, each, gap)
    }
  }

  claim if is_paced(notes, gap) { result == notes }

  var kept = List<Note>()
  for next in notes {
    if kept.last() is some(last) and next.start - last.start < gap and next.weight <= last.weight {
      continue
    }

    kept.push(next)
  }

  kept
}

fn yield_to_later(notes: [Note], gap: Int) -> List<Note> {
  proved require in_order(notes), rises(notes, gap)
  claim in_order(result) and is_paced(result, gap)
  claim every each in result { notes.has(each) }
  claim every each in notes {
    any winner in result {
      winner == each or winner.start > each.start and displaces(winner, each, gap)
    }
  }

  claim if is_paced(notes, gap) { result == notes }

  var kept = List<Note>()
  for each in reverse notes {
    if kept.last() is some(next) and next.start - each.start < gap { continue }
    kept.push(each)
  }

  kept.reverse()
  kept
}
