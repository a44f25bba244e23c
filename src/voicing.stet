// Chooses the notes of each chord for the second and cello pans.
import ./chord { Chord }
import ./movement { Voicing }
import ./note { Grip }
import ./pitch { Pitch }
import ./tune { Span }

// The pan has both notes, and both belong to the chord.
pub spec fn suits(grip: Grip, pan: [Pitch], chord: Chord) -> Bool {
  pan.has(grip.low) and pan.has(grip.high) and chord.has(grip.low) and chord.has(grip.high)
}

pub spec fn suits_if_any(grip: Grip?, pan: [Pitch], chord: Chord) -> Bool {
  if grip is some(held) { suits(held, pan, chord) }
}

// Every single note of the chord that the pan has, and every pair from a third to a sixth apart.
// If there's none, the only choice is to rest.
fn grips(pan: [Pitch], chord: Chord) -> List<Grip?> {
  claim every grip in result { suits_if_any(grip, pan, chord) }

  notes = pan.filter(each => chord.tones.has(each % 12))
  var found = List<Grip?>()
  for low in notes {
    for high in notes {
      if high == low or 3 <= high - low <= 9 { found.push(Grip { low, high }) }
    }
  }

  if found.is_empty() { [none] } else { found }
}

// How much each of a chord's tones is missed, in their order. The third and the seventh say what
// kind of chord it is, and the bass has the root and the fifth anyway. Each outweighs all the
// lesser ones together.
const tone_weights = [2, 32, 1, 16, 8, 4]

fn sounds(grip: Grip?, tone: Int) -> Bool {
  grip is some(held) and (held.low % 12 == tone or held.high % 12 == tone)
}

fn note_count(grip: Grip?) -> Int {
  held = grip else return 0
  if held.low == held.high { 1 } else { 2 }
}

// Ranks a voicing by the chord's tones that it has, then by how many sticks it uses, and then by
// whether the cello stays out from above the second.
fn merit(voicing: Voicing, chord: Chord) -> (Int, Int, Bool) {
  var weight = 0
  for index, tone in chord.tones {
    if sounds(voicing.second, tone) or sounds(voicing.cello, tone) { weight += tone_weights[index] }
  }

  is_crossed = voicing.second is some(upper)
    and voicing.cello is some(lower)
    and (lower.low > upper.low or lower.high > upper.high)
  (weight, note_count(voicing.second) + note_count(voicing.cello), not is_crossed)
}

// How far a grip is from a third of the way up its pan, where it's usually under the melody.
fn distance_from_home(grip: Grip?, pan: [Pitch]) -> Int {
  held = grip else return 0
  (held.low + held.high - 2 * pan[pan.size / 3]).abs()
}

// The voicings of the greatest merit, with those nearest to home first.
fn options(chord: Chord, second_pan: [Pitch], cello_pan: [Pitch]) -> List<Voicing> {
  claim every option in result {
    suits_if_any(option.second, second_pan, chord) and suits_if_any(option.cello, cello_pan, chord)
  }

  cello_grips = grips(cello_pan, chord)
  var best = List<Voicing>(), best_merit = (0, 0, false)
  for second in grips(second_pan, chord) {
    for cello in cello_grips {
      voicing = Voicing { second, cello }
      its_merit = merit(voicing, chord)
      if its_merit > best_merit {
        best.clear()
        best_merit = its_merit
      }

      if its_merit == best_merit { best.push(voicing) }
    }
  }

  best.sorted_by(
    each => distance_from_home(each.second, second_pan) + distance_from_home(each.cello, cello_pan)
  )
}

// Returns a voicing for each span.
pub fn choose(spans: [Span], second_pan: [Pitch], cello_pan: [Pitch]) -> List<Voicing> {
  claim result.size == spans.size
  claim every at, span in spans {
    suits_if_any(result[at].second, second_pan, span.chord)
      and suits_if_any(result[at].cello, cello_pan, span.chord)
  }

  all = spans.map(span => options(span.chord, second_pan, cello_pan))
  route = movement.smoothest(all)
  List.filled_by(spans.size, at => all[at][route[at]])
}
