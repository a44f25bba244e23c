import ./band

fn spans_of(names: Str) -> List<Span> {
  var spans = List<Span>()
  for name in names.words() {
    known = chord.parse(name) else panic("{name} isn't a chord")
    spans.push(Span { start: spans.size, end: spans.size + 1, chord: known })
  }

  spans
}

fn pan_of(notes: Str) -> List<Pitch> { band.parse_pan(notes) else panic("{notes} isn't a pan") }

fn spell(grip: Grip?) -> Text {
  held = grip else return "rest"
  held.pitches().map(pitch.name).join("+")
}

// Spells each voicing as the cello's notes and then the second's.
fn voice(names: Str, second: Str = "F#3-C#6", cello: Str = "B2-Bb4") -> List<Text> {
  choose(spans_of(names), pan_of(second), pan_of(cello))
    .map(each => "{spell(each.cello)} {spell(each.second)}")
}

test "shared notes are kept, and the rest move by step" {
  expect voice("C F G7 C") == ["E3+C4 C4+G4", "F3+C4 C4+A4", "F3+B3 D4+G4", "E3+C4 C4+G4"]
}

test "pans with every note fill out a chord of up to four" {
  spans = spans_of(each("C", "F#m", "Bb7", "Dmaj7", "Gm7b5", "Adim7", "Esus4", "Eb6", "Cadd9"))
  [voicing] = choose(spans, pan_of("F#3-C#6"), pan_of("B2-Bb4")) else panic("one chord")
  expect spans[0].chord.tones.all(
    tone => sounds(voicing.second, tone) or sounds(voicing.cello, tone)
  )
}

test "with two notes to spare, a seventh chord keeps its third and seventh" {
  expect voice("G7", second: "G4 F5", cello: "D3 B4") == ["B4 F5"]
}

test "a pan with none of a chord's notes rests, and the other fills in" {
  expect voice("F#", second: "F#4-F5", cello: "C3 E3 G3") == ["rest F#4+Bb4"]
}

table Name | text: Str {
  c        | "C"
  f        | "F"
  g7       | "G7"
  a_minor  | "Am"
  e_flat   | "Eb"
  d9       | "D9"
}

// Tries every way through the chords. It measures the moves itself.
fn least_movement(all: [List<Voicing>], from: Voicing?) -> Int {
  choices = all.first() else return 0
  choices.map(to => moved(from else to, to) + least_movement(all[1..], to)).min()
    else panic("every chord has an option")
}

fn moved(from: Voicing, to: Voicing) -> Int {
  var total = 0
  for (before, after) in [(from.second, to.second), (from.cello, to.cello)] {
    if before is some(a) and after is some(b) {
      total += max(a.low, b.low) - min(a.low, b.low) + max(a.high, b.high) - min(a.high, b.high)
    }
  }

  total
}

test "no other choice moves less" (names: [Name; 4], missing: u16) {
  spans = spans_of(names.map(name => copy name.text).join(" "))
  second = pan_of("C4-E5").filter(each => (Int(missing) >> (each - 60)) & 1 == 0)
  cello = pan_of("C3-D4")
  chosen = choose(spans, second, cello)
  var total = 0
  for at in 1..4 { total += moved(chosen[at - 1], chosen[at]) }
  expect total == least_movement(spans.map(span => options(span.chord, second, cello)), none)
}
