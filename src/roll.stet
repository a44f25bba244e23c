// Turns notes into strokes of the sticks. A pan's note dies quickly, so a long one is rolled.
import ./band { Speed }
import ./note { Grip, Note, in_order, ticks_per_beat }
import ./pace { is_paced, min_gap }
import ./song { Tempo }

// The claims below write these three out as 48, 5 and 12, so that they'd catch a slip here.
const long_note = 2 * ticks_per_beat

// In strokes a second. Anything slower would be heard as separate notes, and not as one long one.
const slowest_roll = 5
const fastest_roll = 12

// Returns the ticks between the strokes of a player's roll, or none if they're too slow to roll.
pub fn roll_gap(tempo: Tempo, speed: Speed) -> Int? {
  claim if result is some(gap) { gap >= min_gap(tempo, speed) and 0 < gap <= long_note / 2 }
  claim (result is none) == (speed < 5)
  claim if result is some(gap) { gap >= min_gap(tempo, 12) }

  if speed < slowest_roll { none } else { min_gap(tempo, min(speed, fastest_roll)) }
}

// A note of two beats or more is rolled, by a player who can make five strokes a second.
pub spec fn calls_for_roll(played: Note, speed: Speed) -> Bool {
  played.end - played.start >= 48 and speed >= 5
}

pub fn is_rolled(played: Note, gap: Int?) -> Bool {
  gap is not none and played.end - played.start >= long_note
}

// `end` is when its note ends. A repeat is any stroke of a roll but the first.
pub data Stroke { at: Int, end: Int, grip: Grip, is_repeat: Bool }

// The stroke falls within the note, and strikes nothing else.
pub spec fn is_part_of(stroke: Stroke, played: Note) -> Bool {
  played.start <= stroke.at < played.end
    and stroke.end == played.end
    and (stroke.grip.low == played.grip.low or stroke.grip.low == played.grip.high)
    and (stroke.grip.high == played.grip.low or stroke.grip.high == played.grip.high)
}

pub spec fn opens(stroke: Stroke, played: Note) -> Bool {
  stroke.at == played.start and stroke.grip == played.grip
}

// Every note is struck when it starts, and nothing is struck that isn't written.
pub spec fn performs(strokes: [Stroke], notes: [Note]) -> Bool {
  every played in notes {
    any stroke in strokes { opens(stroke, played) }
  }
    and every stroke in strokes {
      any played in notes { is_part_of(stroke, played) }
    }
}

pub spec fn are_spaced(strokes: [Stroke], gap: Int) -> Bool {
  every at in 1..strokes.size { strokes[at].at - strokes[at - 1].at >= gap }
}

spec fn repeats(strokes: [Stroke], played: Note) -> Bool {
  any stroke in strokes { stroke.is_repeat and is_part_of(stroke, played) }
}

// The notes that call for a roll get one, and every other stroke is the start of a note.
pub spec fn rolls_long_notes(strokes: [Stroke], notes: [Note], speed: Speed) -> Bool {
  every played in notes {
    if calls_for_roll(played, speed) { repeats(strokes, played) }
  }
    and every stroke in strokes {
      any played in notes {
        if stroke.is_repeat {
          is_part_of(stroke, played) and calls_for_roll(played, speed)
        } else {
          opens(stroke, played)
        }
      }
    }
}

// There's time before and after each repeat, however close the written notes are.
pub spec fn rolls_are_spaced(strokes: [Stroke], gap: Int) -> Bool {
  every at in 1..strokes.size {
    if strokes[at].is_repeat or strokes[at - 1].is_repeat {
      strokes[at].at - strokes[at - 1].at >= gap
    }
  }
}

// A roll on two notes starts with both, and then takes them in turn, one for each stick. It stops a
// whole gap before the note ends, to leave time for the next.
fn strokes_of(played: Note, gap: Int?) -> List<Stroke> {
  require if gap is some(ticks) { ticks > 0 }
  claim result.size > 0 and opens(result[0], played)
  claim every stroke in result { is_part_of(stroke, played) }
  claim result.size == 1
    or gap is some(ticks)
      and are_spaced(result, ticks)
      and result[result.size - 1].at + ticks <= played.end
  claim every index, stroke in result { stroke.is_repeat == (index > 0) }

  // A roll is even, and goes on for as long as there's time for another stroke.
  claim if is_rolled(played, gap) and gap is some(ticks) {
    result[result.size - 1].at + 2 * ticks > played.end
      and every index in 1..result.size { result[index].at == result[index - 1].at + ticks }
  } else {
    result.size == 1
  }

  var strokes: List<Stroke> = [
    Stroke { at: played.start, end: played.end, grip: played.grip, is_repeat: false },
  ]
  if is_rolled(played, gap) and gap is some(ticks) {
    var at = played.start + ticks
    while at + ticks <= played.end {
      invariant are_spaced(strokes, ticks) and at == strokes[strokes.size - 1].at + ticks

      struck = if strokes.size % 2 == 1 { played.grip.low } else { played.grip.high }
      strokes.push(Stroke { at, end: played.end, grip: Grip.single(struck), is_repeat: true })
      at += ticks
    }
  }

  strokes
}

pub fn play(notes: [Note], tempo: Tempo, speed: Speed) -> List<Stroke> {
  proved require in_order(notes)
  claim performs(result, notes) and are_spaced(result, 1)

  claim rolls_long_notes(result, notes, speed)

  // Rolling never makes a part too fast.
  claim rolls_are_spaced(result, min_gap(tempo, speed))
  claim if is_paced(notes, min_gap(tempo, speed)) { are_spaced(result, min_gap(tempo, speed)) }

  gap = roll_gap(tempo, speed)
  spec least = min_gap(tempo, speed)
  var strokes = List<Stroke>()
  for at, played in notes {
    // A roll always leaves time for the next note.
    invariant if strokes.last() is some(last) and last.is_repeat and at < notes.size {
      last.at + least <= notes[at].start
    }

    strokes += strokes_of(played, gap)
  }

  strokes
}
