import ./arrange
import ./band { Role }
import ./bars { BarReader }
import ./outputs { starts }
import ./rhythm { Style }
import ./samples { pan_of, sample }

// Writes the bass part for these bars, and names its notes.
fn bass_line(bars: Str, notes: Str) -> Text {
  var reader = BarReader(4)
  reader.read_line(bars)
  spans = reader.tune.spans
  pan = pan_of(notes)
  groove = Groove { pattern: Style.calypso.bass, bar_ticks: 96, ending: 9999 }
  part(spans, spans.map(span => bass_shape(span.chord, pan)), groove, proof_only(pan))
    .map(each => pitch.name(each.grip.low))
    .join(" ")
}

test "the bass plays the root, and the nearest third and fifth" {
  expect bass_line("[C] r:4 | [Gm] r:4", "C2-F3") == "C2 G2 C2 E2 G2 G2 D2 G2 Bb2 D2"
}

test "the bass plays the chord's own third and fifth, even when they're altered" {
  (name, line) =
    each(("Cdim", "C2 F#2 C2 Eb2 F#2"), ("Caug", "C2 Ab2 C2 E2 Ab2"), ("Csus4", "C2 G2 C2 F2 G2"))
  expect bass_line("[{name}] r:4", "C2-F3") == line
}

test "a slash chord puts its own note in the bass" {
  expect bass_line("[C/E] r:2 [F/G] r:2", "C2-F3") == "E2 G2 G2 A2 C3"
}

test "another note of the chord stands in for one that the pan lacks" {
  expect bass_line("[C] r:4", "C2 D2") == "C2 C2 C2 C2 C2"
  expect bass_line("[C] r:4", "E2 G2") == "E2 G2 E2 E2 G2"
  expect bass_line("[C/E] r:4", "G2 C3") == "C3 G2 C3 C3 G2"
}

test "the bass rests with no chord, or with none of its notes" {
  expect bass_line("r:2 [F#] r:2 | [C] r [NC] r:3", "C2 D2") == "C2"
}

test "the band holds once the last bar, the last chord and the last note have all begun" {
  (bars, from) = each(
    ("| [C] C5:4 | ~:4 |", 96),
    ("| [G] D5:4 | ~ [C] ~:3 |", 120),
    ("| [C] C5:4 | D5:3 C5 |", 168),
  )
  last = arrange.arrange(sample(bars)).part(each(Role.second, Role.cello, Role.bass)).notes.last()
  expect last?.start == from and last?.end == 192
}

test "the rhythms and the ending go by the song's own bars" {
  parts = arrange.arrange(sample("| [C] C5:3 | ~:3 | ~:3 |", ["beats: 3"]))
  expect starts(parts.cello) == [0, 18, 36, 48, 66, 72, 90, 108, 120, 138, 144]
}
