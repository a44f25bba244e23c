import ./pitch { Pitch }

fn read_tune(line: Str) -> Tune {
  var reader = BarReader(4)
  reader.read_line(line)
  reader.tune
}

fn melody_of(line: Str) -> List<(Int, Int, Int)> {
  read_tune(line).melody.map(each => (each.start, each.end, Int(each.grip.low)))
}

fn chords_of(line: Str) -> List<(Int, Int, Text)> {
  read_tune(line).spans.map(span => (span.start, span.end, span.chord.name))
}

test "a note lasts one beat unless it says otherwise" {
  expect melody_of("| C4 r E4:3/2 E4:1/2 |") == [(0, 24, 60), (48, 84, 64), (84, 96, 64)]
}

test "a tie holds a note across a bar line or a change of chord, and a rest stays a rest" {
  expect melody_of("| ~ C4:3 | [F] ~ r ~:2 |") == [(24, 120, 60)]
}

test "a chord lasts until a different one" {
  expect chords_of("| C4 [C] C4:3 | [C] r [G7] ~ [NC] D4 [G7] D4 |")
    == [(24, 120, "C"), (120, 144, "G7"), (168, 192, "G7")]
}

test "a new bass note makes a new chord" {
  expect chords_of("| [C] C4:2 [C/E] C4:2 |") == [(0, 48, "C"), (48, 96, "C/E")]
}

test "any melody is read as it was written" (written: List<(Pitch, u8)>) {
  var line = "", expected = List<(Int, Int, Int)>()
  for bar, (struck, draw) in written {
    ticks = 1 + Int(draw) % 95
    line.add("| r:{as_beats(96 - ticks)} {pitch.name(struck)}:{ticks}/24 ")
    expected.push((96 * bar + 96 - ticks, 96 * bar + 96, struck))
  }

  expect melody_of(line) == expected
}

type Quarters = Int where 0 <= it <= 5
data WrittenBar { quarters: Quarters, ends_double: Bool }

test "each bar that's written is kept in its place, or else refused for not being full" (
  written: List<WrittenBar>,
) {
  var line = "|"
  for bar in written {
    line.add(" " + "C4 ".repeat(bar.quarters) + if bar.ends_double { "||" } else { "|" })
  }

  if written.find_where(bar => bar.quarters != 4) is some(at) {
    message = "the beats in bar {at + 1} add up to {written[at].quarters}, not 4"
    expect read_tune(line) fails BadLine { message }
  } else {
    expect read_tune(line).length == 96 * written.size
  }
}

test "a mistake in a bar is explained" {
  (line, message) = each(
    ("| C4:4 | C4:3 |", "the beats in bar 2 add up to 3, not 4"),
    ("| C4:4 C4:1/2 |", "the beats in bar 1 add up to 9/2, not 4"),
    ("| C4:4 |      | D4:4 |", "the beats in bar 2 add up to 0, not 4"),
    ("| H4:4 |", "H4:4 isn't a note such as C4, F#5 or Bb3"),
    ("| [Cx] C4:4 |", "[Cx] isn't a chord that I know, such as [C], [F#m7] or [G/B]"),
    ("| [C C4:4 |", "[C isn't a chord that I know, such as [C], [F#m7] or [G/B]"),
    ("| [C] [F] C4:4 |", "bar 1 has two chords in a row"),
    ("| C4:4 [F] |", "bar 1 ends with a chord; put it before its first note"),
    ("| C4:1.5 |", "C4:1.5 needs a length such as :2, :1/2 or :3/2, in whole 24ths of a beat"),
  )
  expect read_tune(line) fails BadLine { message }
}

test "a length is a positive whole number of ticks" {
  expect parse_beats(each("", "0", "1/0", "1/5", "-1", "1/2/3", "99999999999999999999")) is none
}
