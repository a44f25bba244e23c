// Notes and their names.

// A MIDI note number, from C0 to B8. Middle C, which is written C4, is 60.
pub type Pitch = Int where 12 <= it <= 119

// A note without its octave, in semitones above C.
pub type PitchClass = Int where 0 <= it < 12

// The labels that are usually painted on a pan.
const labels: List<Text> = ["C", "C#", "D", "Eb", "E", "F", "F#", "G", "Ab", "A", "Bb", "B"]

table letter_semitones(letter: u8) -> Int? {
  'C'  => 0
  'D'  => 2
  'E'  => 4
  'F'  => 5
  'G'  => 7
  'A'  => 9
  'B'  => 11
  else => none
}

// Reads a letter and any sharp or flat from the start of the text. Returns the semitones above C,
// which are -1 for Cb and 12 for B#, and the rest of the text.
pub fn read_letter(text: Str) -> (Int, Str)? {
  natural = try letter_semitones(try text.get(0))
  rest = text[1..]
  if rest.strip_prefix("#") is some(after) { return (natural + 1, after) }
  if rest.strip_prefix("b") is some(after) { return (natural - 1, after) }
  (natural, rest)
}

// Reads a name such as "F#4".
pub fn parse(text: Str) -> Pitch? {
  (semitones, digit) = try read_letter(text)
  if digit.size != 1 { return none }
  octave = try digit.parse_digits(10)
  Pitch.of(12 * (octave + 1) + semitones)
}

pub fn name(pitch: Pitch) -> Text { "{labels[pitch % 12]}{pitch / 12 - 1}" }

expect parse("C4") == 60 and parse("A4") == 69 and parse("F#3") == 54 and parse("Bb1") == 34
expect parse("Cb4") == parse("B3") and parse("B#3") == parse("C4")

test "every note's name reads back" (pitch: Pitch) { expect parse(name(pitch)) == pitch }

test "other words aren't notes" {
  expect parse(each("", "C", "H4", "c4", "C44", "C#", "C-1", "Cb0", "C9", "é4", "Cé")) is none
}
