// Chooses the notes of each chord for the second and cello pans.
import ./chord { Chord }
import ./movement { Voicing }
import ./note { Grip, is_third_to_sixth }
import ./pitch { Pitch }
import ./tune { Span }

// The pan has both notes, and both belong to the chord.
pub spec fn suits(grip: Grip, pan: [Pitch], chord: Chord) -> Bool {
  pan.has(grip.low) and pan.has(grip.high) and chord.has(grip.low) and chord.has(grip.high)
}

// One note, or two from a third to a sixth apart, and never a slash note that isn't among the
// chord's tones. A pan rests only if it has none of those.
spec fn is_allowed(grip: Grip?, pan: [Pitch], chord: Chord) -> Bool {
  held = grip else return every each in pan { not chord.tones.has(each % 12) }
  pan.has(held.low)
    and pan.has(held.high)
    and chord.tones.has(held.low % 12)
    and chord.tones.has(held.high % 12)
    and (held.high == held.low or held.low + 3 <= held.high <= held.low + 9)
}

spec fn both_allowed(
  voicing: Voicing,
  chord: Chord,
  second_pan: [Pitch],
  cello_pan: [Pitch],
) -> Bool {
  is_allowed(voicing.second, second_pan, chord) and is_allowed(voicing.cello, cello_pan, chord)
}

// No voicing that the two pans could play fills the chord out better.
spec fn is_fullest(
  voicing: Voicing,
  chord: Chord,
  second_pan: [Pitch],
  cello_pan: [Pitch],
) -> Bool {
  both_allowed(voicing, chord, second_pan, cello_pan) and every other: Voicing {
    if both_allowed(other, chord, second_pan, cello_pan) {
      merit(other, chord) <= merit(voicing, chord)
    }
  }
}

spec fn fill_out(
  voicings: [Voicing],
  spans: [Span],
  second_pan: [Pitch],
  cello_pan: [Pitch],
) -> Bool {
  voicings.size == spans.size
    and every at, span in spans { is_fullest(voicings[at], span.chord, second_pan, cello_pan) }
}

// The voicings fill out their chords, and no others that do would move less.
pub spec fn is_smoothest(
  voicings: [Voicing],
  spans: [Span],
  second_pan: [Pitch],
  cello_pan: [Pitch],
) -> Bool {
  fill_out(voicings, spans, second_pan, cello_pan) and every other: [Voicing] {
    if fill_out(other, spans, second_pan, cello_pan) {
      movement.total(voicings, 0) <= movement.total(other, 0)
    }
  }
}

// Every single note of the chord that the pan has, and every pair from a third to a sixth apart.
// If there's none, the only choice is to rest.
fn grips(pan: [Pitch], chord: Chord) -> List<Grip?> {
  claim result.size > 0
  claim every grip: Grip? { result.has(grip) == is_allowed(grip, pan, chord) }

  notes = pan.filter(each => chord.tones.has(each % 12))
  var found = List<Grip?>()
  for row, low in notes {
    invariant every grip in found { grip is not none and is_allowed(grip, pan, chord) }

    for column, high in notes {
      invariant every held: Grip {
        if is_allowed(held, pan, chord)
            and (notes[..row].has(held.low) or held.low == low and notes[..column].has(held.high)) {
          found.has(held)
        }
      }

      if high == low or is_third_to_sixth(low, high) { found.push(Grip { low, high }) }
    }
  }

  prove if notes.size > 0 { found.has(Grip.single(notes[0])) }
  if found.is_empty() { [none] } else { found }
}

// How much each of a chord's tones is missed, in their order. The third and the seventh say what
// kind of chord it is, and the bass has the root and the fifth anyway. Each outweighs all the
// lesser ones together.
const tone_weights = [2, 32, 1, 16, 8, 4]

fn sounds(grip: Grip?, tone: Int) -> Bool {
  grip is some(held) and (held.low % 12 == tone or held.high % 12 == tone)
}

fn note_count(grip: Grip?) -> Int {
  held = grip else return 0
  if held.low == held.high { 1 } else { 2 }
}

// Ranks a voicing by the chord's tones that it has, then by how many sticks it uses, and then by
// whether the cello stays out from above the second.
fn merit(voicing: Voicing, chord: Chord) -> (Int, Int, Bool) {
  claim result.0 >= 0 and result.1 >= 0

  var weight = 0
  for index, tone in chord.tones {
    if sounds(voicing.second, tone) or sounds(voicing.cello, tone) { weight += tone_weights[index] }
  }

  is_crossed = voicing.second is some(upper)
    and voicing.cello is some(lower)
    and (lower.low > upper.low or lower.high > upper.high)
  (weight, note_count(voicing.second) + note_count(voicing.cello), not is_crossed)
}

// How far a grip is from a third of the way up its pan, where it's usually under the melody.
fn distance_from_home(grip: Grip?, pan: [Pitch]) -> Int {
  held = grip else return 0
  (held.low + held.high - 2 * pan[pan.size / 3]).abs()
}

// The voicings of the greatest merit, with those nearest to home first.
fn options(chord: Chord, second_pan: [Pitch], cello_pan: [Pitch]) -> List<Voicing> {
  claim every voicing: Voicing {
    result.has(voicing) == is_fullest(voicing, chord, second_pan, cello_pan)
  }

  second_grips = grips(second_pan, chord)
  cello_grips = grips(cello_pan, chord)
  var best = List<Voicing>(), best_merit = (0, 0, false)
  for row, second in second_grips {
    invariant row == 0 or best.size > 0
    invariant if best.is_empty() { best_merit == (0, 0, false) }
    invariant every each in best {
      both_allowed(each, chord, second_pan, cello_pan) and merit(each, chord) == best_merit
    }

    invariant every seen: Voicing {
      if second_grips[..row].has(seen.second) and cello_grips.has(seen.cello) {
        merit(seen, chord) < best_merit or best.has(seen)
      }
    }

    for column, cello in cello_grips {
      invariant if best.is_empty() { best_merit == (0, 0, false) }

      // Each voicing that's been tried is either among the best, or of less merit than they are.
      invariant every seen: Voicing {
        if second_grips[..row].has(seen.second) and cello_grips.has(seen.cello)
            or seen.second == second and cello_grips[..column].has(seen.cello) {
          merit(seen, chord) < best_merit or best.has(seen)
        }
      }

      voicing = Voicing { second, cello }
      its_merit = merit(voicing, chord)
      if its_merit > best_merit {
        best.clear()
        best_merit = its_merit
      }

      if its_merit == best_merit { best.push(voicing) }
    }
  }

  best.sorted_by(
    each => distance_from_home(each.second, second_pan) + distance_from_home(each.cello, cello_pan)
  )
}

// Returns a voicing for each span.
pub fn choose(spans: [Span], second_pan: [Pitch], cello_pan: [Pitch]) -> List<Voicing> {
  claim result.size == spans.size
  claim is_smoothest(result, spans, second_pan, cello_pan)

  movement.least_moving(spans.map(span => options(span.chord, second_pan, cello_pan)))
}
