// Reads the lines of a song that hold its bars, such as "| [C] E4 G4:2 r | [G7] D4:3/2 ~:5/2 |".
import ./chord { Chord }
import ./note { ticks_per_beat }
import ./pitch
import ./tune { Sound, Tune }

// Something that's wrong with one line of a song, in words for the band leader.
pub data BadLine { message: Text }

pub type BarReader { bar_ticks: Int, chord: Chord? = none, pub readonly tune: Tune = Tune() }

pub fn BarReader.new(beats: Int) -> BarReader { BarReader { bar_ticks: beats * ticks_per_beat } }

pub fn BarReader.read_line(edit self, line: Str) {
  for bar in line.trim().split('|') {
    // There's nothing at all inside a double bar line, but spaces are a bar that was left blank.
    if not bar.is_empty() { @read_bar(bar) }
  }
}

fn BarReader.read_bar(edit self, bar: Str) {
  number = @tune.length / @bar_ticks + 1
  var filled = 0, has_unused_chord = false
  for word in bar.words() {
    if word.starts_with("[") {
      if has_unused_chord {
        fail BadLine { message: "bar {number} has two chords in a row" }
      }

      @chord = read_chord(word)
      has_unused_chord = true
      continue
    }

    (sound, ticks) = read_sound(word)
    @tune.add(sound, ticks, @chord)
    filled += ticks
    has_unused_chord = false
  }

  if has_unused_chord {
    fail BadLine { message: "bar {number} ends with a chord; put it before its first note" }
  }

  if filled != @bar_ticks {
    fail BadLine {
      message: "the beats in bar {number} add up to {as_beats(filled)}, not {as_beats(@bar_ticks)}",
    }
  }
}

// Returns none for [NC], which is "no chord".
fn read_chord(word: Str) -> Chord? {
  if word == "[NC]" { return none }
  if word[1..].strip_suffix("]") is some(name) and chord.parse(name) is some(known) { return known }
  fail BadLine { message: "{word} isn't a chord that I know, such as [C], [F#m7] or [G/B]" }
}

fn read_sound(word: Str) -> (Sound, Int) {
  (name, beats) = word.cut(':')
  ticks = parse_beats(beats else "1") else fail BadLine {
    message: "{word} needs a length such as :2, :1/2 or :3/2, in whole 24ths of a beat",
  }

  if name == "r" { return (:rest, ticks) }
  if name == "~" { return (:tie, ticks) }
  struck = pitch.parse(name)
    else fail BadLine { message: "{word} isn't a note such as C4, F#5 or Bb3" }
  (:strike(struck), ticks)
}

// Returns the ticks in a number of beats such as "2" or "3/2".
fn parse_beats(text: Str) -> Int? {
  (above, below) = text.cut('/')
  numerator = Int(try u16.of(try above.parse_digits(10)))
  denominator = Int(try u16.of(try (below else "1").parse_digits(10)))
  if numerator == 0 or denominator == 0 { return none }
  if numerator * ticks_per_beat % denominator != 0 { return none }
  numerator * ticks_per_beat / denominator
}

// Writes ticks as a number of beats, such as "2" or "3/2".
pub fn as_beats(ticks: Int) -> Text {
  common = ticks.gcd(ticks_per_beat)
  if common == ticks_per_beat { return "{ticks / common}" }
  "{ticks / common}/{ticks_per_beat / common}"
}
