// Chords and their names.
import ./pitch { Pitch, PitchClass }

// The tones are the root, the third or what stands in for it, the fifth, and then any others. The
// bass is the root, unless the name gives another note after a slash.
pub data Chord { name: Text, tones: List<PitchClass>, bass: PitchClass } where 3 <= tones.size <= 6

pub fn Chord.has(self, note: Pitch) -> Bool { @tones.has(note % 12) or note % 12 == @bass }

// Returns the semitones above the root, for what follows the root in a chord's name.
fn intervals(suffix: Str) -> List<Int>? {
  steps: List<Int> = match suffix {
    "" | "maj" => [0, 4, 7]
    "m" | "min" => [0, 3, 7]
    "dim" => [0, 3, 6]
    "aug" | "+" => [0, 4, 8]
    "sus2" => [0, 2, 7]
    "sus4" | "sus" => [0, 5, 7]
    "6" => [0, 4, 7, 9]
    "m6" => [0, 3, 7, 9]
    "7" => [0, 4, 7, 10]
    "maj7" | "M7" => [0, 4, 7, 11]
    "m7" | "min7" => [0, 3, 7, 10]
    "mmaj7" => [0, 3, 7, 11]
    "m7b5" => [0, 3, 6, 10]
    "dim7" => [0, 3, 6, 9]
    "7#5" | "aug7" => [0, 4, 8, 10]
    "7sus4" => [0, 5, 7, 10]
    "add9" => [0, 4, 7, 2]
    "9" => [0, 4, 7, 10, 2]
    "maj9" => [0, 4, 7, 11, 2]
    "m9" => [0, 3, 7, 10, 2]
    "7b9" => [0, 4, 7, 10, 1]
    "7#9" => [0, 4, 7, 10, 3]
    "13" => [0, 4, 7, 10, 9, 2]
    else => return none
  }

  steps
}

// Reads a name such as "Bb", "F#m7" or "C/E".
pub fn parse(name: Str) -> Chord? {
  (upper, after_slash) = name.cut('/')
  (root, suffix) = try pitch.read_letter(upper)
  var tones = List<PitchClass>()
  for step in try intervals(suffix) { tones.push((root + step).floor_mod(12)) }

  bass_name = after_slash else return Chord { name, tones, bass: root.floor_mod(12) }
  (bass, "") = try pitch.read_letter(bass_name) else return none
  Chord { name, tones, bass: bass.floor_mod(12) }
}
