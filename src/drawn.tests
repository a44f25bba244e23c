// Chords, players and songs for the tests whose inputs are generated.
import ./band { Role, Speed }
import ./pitch { Pitch }
import ./rhythm { Style }
import ./samples { sample }
import ./song { Song, Tempo }

// Each chord's notes are spelled out here, apart from the program's own reading of its name.
pub table Harmony | label: Str | letters: Str | bass: Str {
  c               | "C"        | "C E G"      | "C"
  g7              | "G7"       | "G B D F"    | "G"
  f_sharp_minor   | "F#m"      | "F# A C#"    | "F#"
  b_flat_over_c   | "Bb/C"     | "Bb D F C"   | "C"
  d9              | "D9"       | "D F# A C E" | "D"
  silence         | "NC"       | ""           | ""
}

pub data Musician { missing: u16, speed: Speed }

// Leaves out of two octaves every note whose bit is set, apart from the top one.
pub fn pan_with_gaps(lowest: Pitch, missing: u16) -> Text {
  var names: List<Text> = [pitch.name(lowest + 24)]
  for step in 0..24 {
    if ((Int(missing) >> (step % 16)) & 1) == 0 { names.push(pitch.name(lowest + step)) }
  }

  names.join(" ")
}

pub const backing_roles: [Role; 3] = [:second, :cello, :bass]

// The musicians are in the order of `backing_roles`, and each has a lower pan than the last.
pub fn backing_pans(musicians: [Musician; 3]) -> List<Text> {
  List.filled_by(3, at => pan_with_gaps(55 - 10 * at, musicians[at].missing))
}

pub fn backing_settings(musicians: [Musician; 3]) -> List<Text> {
  var settings = List<Text>()
  for at, pan in backing_pans(musicians) {
    role = backing_roles[at].name
    settings += ["{role} pan: {pan}", "{role} player: {musicians[at].speed}"]
  }

  settings
}

type Step = Int where 0 <= it < 30
type Ticks = Int where 1 <= it < 96
pub data Child { role: Role, pan: [Step; 4], speed: Speed }
pub data Bar { first: Harmony, second: Harmony, change: Ticks, notes: [Step; 2] }

// A whole class. Their pans are small, so that they often lack notes.
pub data Lesson {
  bars: [Bar; 3],
  tempo: Tempo,
  style: Style,
  unnamed_pan: [Step; 3],
  children: [Child; 5],
}

fn names_from_c4(steps: [Step]) -> Text { steps.map(step => pitch.name(60 + step)).join(" ") }

// The song, with just the children in these positions.
pub fn Lesson.song(self, present: [Int]) -> Song {
  var settings: List<Text> = ["tempo: {@tempo}", "strum: {@style.name}", "lead pan: C4-B6"]
  for role in ["cello", "bass"] { settings.push("{role} pan: {names_from_c4(@unnamed_pan)}") }
  for at in present {
    child = @children[at]
    settings.push("{child.role.name} player P{at}: {child.speed}")
    settings.push("{child.role.name} pan P{at}: {names_from_c4(child.pan)}")
  }

  var bars = ""
  for bar in @bars {
    bars.add("| [{bar.first.label}] {pitch.name(60 + bar.notes[0])}:{bar.change}/24 ")
    bars.add("[{bar.second.label}] {pitch.name(60 + bar.notes[1])}:{96 - bar.change}/24 ")
  }

  sample(bars, settings)
}
