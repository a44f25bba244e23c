// What a player strikes, and when. Times are in ticks from the start of the first bar.
import ./pitch { Pitch }

// This divides evenly into triplets and into thirty-second notes.
//
// Claims and spec functions write their numbers out on purpose: 24 for a beat, 48 for two and 12
// for half of one. If they used the code's constants, a slip in one would change the claim too.
pub const ticks_per_beat = 24

// What a player's two sticks are over. If they're the same, it's a single note.
pub data Grip { low: Pitch, high: Pitch } where low <= high

pub fn Grip.single(only: Pitch) -> Grip { Grip { low: only, high: only } }

pub fn Grip.pitches(self) -> List<Pitch> {
  if @low == @high { [@low] } else { [@low, @high] }
}

// An accompanying player strikes two notes together only from a minor third to a major sixth apart.
// The spec functions in voicing.stet and refit.stet have their own 3 and 9, to catch a slip here.
pub fn is_third_to_sixth(low: Pitch, high: Pitch) -> Bool { 3 <= high - low <= 9 }

// When a part is thinned, a note gives way to one of more weight.
pub data Note { start: Int, end: Int, grip: Grip, weight: Int = 0 } where 0 <= start < end

// Each note ends before any later one starts.
pub spec fn in_order(notes: [Note]) -> Bool {
  every later in 0..notes.size {
    every earlier in 0..later { notes[earlier].end <= notes[later].start }
  }
}

// How many of the notes start before the tick.
pub fn count_before(notes: [Note], tick: Int) -> Int {
  proved require in_order(notes)
  claim 0 <= result <= notes.size
  claim every at, each in notes { (at < result) == (each.start < tick) }

  notes.partition_point(each => each.start < tick)
}

pub spec fn strike(notes: [Note], struck: Pitch) -> Bool {
  any each in notes { each.grip.low == struck or each.grip.high == struck }
}

pub spec fn are_rising(pitches: [Pitch]) -> Bool {
  every later in 0..pitches.size {
    every earlier in 0..later { pitches[earlier] < pitches[later] }
  }
}

// Every pitch that the notes have, once each, from low to high.
pub fn pitches_in(notes: [Note]) -> List<Pitch> {
  claim are_rising(result)
  claim every struck: Pitch { result.has(struck) == strike(notes, struck) }

  var pitches = notes.flat_map(each => each.grip.pitches()).sorted()
  pitches.dedup()
  pitches
}
