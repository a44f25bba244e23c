import ./band { Role }
import ./samples { chord_of, pan_of }

// Names what a player on this pan strikes in place of notes such as "E3+G3", or of a "rest".
fn refitted(written: Str, name: Str, pan: Str, role: Role = :cello) -> Text {
  pitches = written.split('+').filter_map(pitch.parse)
  given = pitches.last().map(high => Shape.strummed(Grip { low: pitches[0], high }))
  player = Player { role, name: "Ben", pan: pan_of(pan), speed: 4 }
  own = shape(given, chord_of(name), player) else return "rest"
  expect own == Shape.strummed(own.root)
  own.root.pitches().map(pitch.name).join("+")
}

test "notes that the pan has are kept" { expect refitted("E3+C4", "C", "C2-C6") == "E3+C4" }

test "a lacking note becomes its nearest octave, however near the chord's other notes are" {
  expect refitted("E4", "C", "E1 C4 G4 E6") == "E6"
  expect refitted("E4", "C", "E3 E5") == "E3"
}

test "with no octave, it becomes the nearest note of the chord" {
  expect refitted("E4", "C", "C4 F4 G4") == "G4"
  expect refitted("D4", "G7", "B3 C4 F4") == "B3"
}

test "two notes may change places" { expect refitted("E3+C4", "C", "C4 E4") == "C4+E4" }

test "two notes are both played only from a minor third to a major sixth apart" {
  expect refitted("E3+G3", "C", "E4 G4") == "E4+G4"
  expect refitted("E3+G3", "C", "G3 E4") == "G3+E4"
  expect refitted("E3+G3", "C7", "Bb3 C4") == "Bb3"
  expect refitted("D3+F3", "G7", "F3 G3") == "F3"
  expect refitted("B3+F4", "G7", "A3 G3 F4") == "G3"
  expect refitted("C4+E4", "Cadd9", "C4 D4") == "C4"
}

test "where the unnamed player sits out, it's the pan's lowest note of the chord" {
  expect refitted("rest", "G7", "C3 F3 G3 B3", each(Role.second, Role.cello, Role.bass)) == "F3"
}

test "a player sits out only if their pan has no note of the chord" {
  expect refitted(each("rest", "D3+G3"), "G7", "C3 E3 A3") == "rest"
}

test "a slash note outside the chord is only for basses" {
  written = each("rest", "E3")
  inner = each(Role.second, Role.cello)
  expect refitted(written, "Am/F#", "F#3 C4", :bass) == "F#3"
  expect refitted(written, "Am/F#", "F#3 C4", inner) == "C4"
  expect refitted(written, "Am/F#", "F#3", inner) == "rest"
}
