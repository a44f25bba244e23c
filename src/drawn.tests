// Chords, players and songs for the tests whose inputs are generated.
import ./band { Role, Speed }
import ./pitch { Pitch }

// Each chord's notes are spelled out here, apart from the program's own reading of its name.
pub table Harmony | label: Str | letters: Str | bass: Str {
  c               | "C"        | "C E G"      | "C"
  g7              | "G7"       | "G B D F"    | "G"
  f_sharp_minor   | "F#m"      | "F# A C#"    | "F#"
  b_flat_over_c   | "Bb/C"     | "Bb D F C"   | "C"
  d9              | "D9"       | "D F# A C E" | "D"
  silence         | "NC"       | ""           | ""
}

pub data Musician { missing: u16, speed: Speed }

// Leaves out of two octaves every note whose bit is set, apart from the top one.
pub fn pan_with_gaps(lowest: Pitch, missing: u16) -> Text {
  var names: List<Text> = [pitch.name(lowest + 24)]
  for step in 0..24 {
    if ((Int(missing) >> (step % 16)) & 1) == 0 { names.push(pitch.name(lowest + step)) }
  }

  names.join(" ")
}

pub const backing_roles: [Role; 3] = [:second, :cello, :bass]

// The musicians are in the order of `backing_roles`, and each has a lower pan than the last.
pub fn backing_pans(musicians: [Musician; 3]) -> List<Text> {
  List.filled_by(3, at => pan_with_gaps(55 - 10 * at, musicians[at].missing))
}

pub fn backing_settings(musicians: [Musician; 3]) -> List<Text> {
  var settings = List<Text>()
  for at, pan in backing_pans(musicians) {
    role = backing_roles[at].name
    settings += ["{role} pan: {pan}", "{role} player: {musicians[at].speed}"]
  }

  settings
}
