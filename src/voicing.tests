import ./outputs { printed }
import ./samples { chord_of, pan_of, sample }

fn spans_of(names: Str) -> List<Span> {
  var spans = List<Span>()
  for name in names.words() {
    spans.push(Span { start: spans.size, end: spans.size + 1, chord: chord_of(name) })
  }

  spans
}

fn spell(grip: Grip?) -> Text {
  held = grip else return "rest"
  held.pitches().map(pitch.name).join("+")
}

// Spells each voicing as the cello's notes and then the second's.
fn voice(names: Str, second: Str = "F#3-C#6", cello: Str = "B2-Bb4") -> List<Text> {
  choose(spans_of(names), pan_of(second), pan_of(cello))
    .map(each => "{spell(each.cello)} {spell(each.second)}")
}

test "shared notes are kept, and the rest move by step" {
  expect voice("C F G7 C") == ["E3+C4 C4+G4", "F3+C4 C4+A4", "F3+B3 D4+G4", "E3+C4 C4+G4"]
}

test "pans with every note fill out a chord of up to four" {
  spans = spans_of(each("C", "F#m", "Bb7", "Dmaj7", "Gm7b5", "Adim7", "Esus4", "Eb6", "Cadd9"))
  [voicing] = choose(spans, pan_of("F#3-C#6"), pan_of("B2-Bb4")) else panic("one chord")
  expect spans[0].chord.tones.all(
    tone => sounds(voicing.second, tone) or sounds(voicing.cello, tone)
  )
}

test "with two notes to spare, a seventh chord keeps its third and seventh" {
  expect voice("G7", second: "G4 F5", cello: "D3 B4") == ["B4 F5"]
}

test "four sticks on a thirteenth chord take its ninth before its root" {
  expect voice("G13", second: "E4 G4 A4", cello: "F3 B3") == ["F3+B3 E4+A4"]
}

test "a pan with none of a chord's notes rests, and the other fills in" {
  expect voice("F#", second: "F#4-F5", cello: "C3 E3 G3") == ["rest F#4+Bb4"]
}

test "small pans share out ninths, thirteenths and sevenths" {
  song = sample("| [Dm9] E5:2 [G13] E5:2 | [Cmaj7] B4:4 |", [
    "title: Rich Chords",
    "tempo: 96",
    "strum: held",
    "second pan: C4 D4 E4 F4 G4 A4",
    "cello pan: D3 F3 G3 A3 B3 C4",
  ])
  expect printed(song) == """
    Rich Chords
    96 beats a minute, 4 in a bar, held strum

    LEAD
       1  Dm9 G13  E5 on 1 (roll 2) 3 (roll 2)
       2  Cmaj7    B4 on 1 (roll 4)

    SECOND
       1  Dm9 G13  C4+E4 on 1 (roll 2), E4+A4 on 3 (roll 2)
       2  Cmaj7    C4+E4 on 1 (roll 4)

    CELLO
       1  Dm9 G13  D3+F3 on 1 (roll 2), F3+B3 on 3 (roll 2)
       2  Cmaj7    G3+B3 on 1 (roll 4)

    BASS
       1  Dm9 G13  D2 on 1 (roll 2), G2 on 3 (roll 2)
       2  Cmaj7    C2 on 1 (roll 4)

    """
}

table Name | text: Str {
  c        | "C"
  f        | "F"
  g7       | "G7"
  a_minor  | "Am"
  e_flat   | "Eb"
  d9       | "D9"
}

// Tries every way through the chords. It measures the moves itself.
fn least_movement(all: [List<Voicing>], from: Voicing?) -> Int {
  choices = all.first() else return 0
  choices.map(to => moved(from else to, to) + least_movement(all[1..], to)).min()
    else panic("every chord has an option")
}

fn moved(from: Voicing, to: Voicing) -> Int {
  var total = 0
  for (before, after) in [(from.second, to.second), (from.cello, to.cello)] {
    if before is some(a) and after is some(b) {
      total += max(a.low, b.low) - min(a.low, b.low) + max(a.high, b.high) - min(a.high, b.high)
    }
  }

  total
}

test "no other choice moves less" (names: [Name; 4], missing: u16) {
  spans = spans_of(names.map(name => copy name.text).join(" "))
  second = pan_of("C4-E5").filter(each => (Int(missing) >> (each - 60)) & 1 == 0)
  cello = pan_of("C3-D4")
  chosen = choose(spans, second, cello)
  var total = 0
  for at in 1..4 { total += moved(chosen[at - 1], chosen[at]) }
  expect total == least_movement(spans.map(span => options(span.chord, second, cello)), none)
}

// What follows is a model of the rules in NOTES.md, which shares nothing with the program.

// Each chord's notes, from the one that matters most to the one that matters least.
table Spelling | label: Str | ranked: Str {
  major        | "C"        | "E C G"
  minor        | "F#m"      | "A F# C#"
  suspended    | "Dsus4"    | "G D A"
  sixth        | "Eb6"      | "G C Eb Bb"
  seventh      | "G7"       | "B F G D"
  diminished   | "Adim7"    | "C F# A Eb"
  added_ninth  | "Fadd9"    | "A G F C"
  ninth        | "D9"       | "F# C E D A"
  sharp_ninth  | "E7#9"     | "Ab D G E B"
  thirteenth   | "G13"      | "B F E A G D"
  slash        | "Bb/C"     | "D Bb F"
}

fn letter(struck: Pitch) -> Text { pitch.name(struck).trim_chars(digits) }

const digits = ascii_set("0123456789")

// One note, or two that are from a minor third to a major sixth apart, or else a rest.
fn plain_grips(pan: [Pitch], spelling: Spelling) -> List<Grip?> {
  notes = pan.filter(each => spelling.ranked.words().has(letter(each)))
  if notes.is_empty() { return [none] }
  var found = List<Grip?>()
  for low in notes {
    for high in notes.filter(each => each - low is 0 | 3..=9) { found.push(Grip { low, high }) }
  }

  found
}

fn plain_rank(voicing: Voicing, spelling: Spelling) -> (List<Bool>, Int, Bool) {
  upper = voicing.second?.pitches() else []
  lower = voicing.cello?.pitches() else []
  letters = (upper + lower).map(letter)
  is_under = upper.is_empty()
    or lower.is_empty()
    or lower[0] <= upper[0] and lower[lower.size - 1] <= upper[upper.size - 1]
  (spelling.ranked.words().map(each => letters.any(it => it == each)), letters.size, is_under)
}

fn plain_options(spelling: Spelling, second_pan: [Pitch], cello_pan: [Pitch]) -> List<Voicing> {
  cello_grips = plain_grips(cello_pan, spelling)
  all = plain_grips(second_pan, spelling)
    .flat_map(second => cello_grips.map(cello => Voicing { second, cello }))
  best = all.map(each => plain_rank(each, spelling)).max() else panic("a pan can always rest")
  all.filter(each => plain_rank(each, spelling) == best)
}

// The pans overlap, and each may lack any of its notes but the top one.
fn pan_lacking(lowest: Pitch, missing: u16) -> List<Pitch> {
  var pan = List<Pitch>()
  for step in 0..=16 {
    if (Int(missing) >> step) & 1 == 0 { pan.push(lowest + step) }
  }

  pan
}

test "the inner parts follow the rules, and nothing else that does moves less" (
  spellings: [Spelling; 3],
  missing: [u16; 2],
) {
  second = pan_lacking(58, missing[0])
  cello = pan_lacking(50, missing[1])
  chosen = choose(spans_of(spellings.map(each => copy each.label).join(" ")), second, cello)
  allowed = spellings.map(each => plain_options(each, second, cello))
  for at, voicing in chosen { expect allowed[at].has(voicing) }
  expect moved(chosen[0], chosen[1]) + moved(chosen[1], chosen[2]) == least_movement(allowed, none)
}

test "every voicing that the rules allow is considered" (spelling: Spelling, missing: [u16; 2]) {
  second = pan_lacking(58, missing[0])
  cello = pan_lacking(50, missing[1])
  expect Set.of(options(spans_of(spelling.label)[0].chord, second, cello))
    == Set.of(plain_options(spelling, second, cello))
}

test "a pair is never closer than a third or wider than a sixth" {
  expect voice("Cmaj7", second: "B3 C4", cello: "C#3") == ["rest B3"]
  expect voice("C7", second: "Bb3 C4", cello: "C#3") == ["rest Bb3"]
  expect voice("C7", second: "C4 Bb4", cello: "C#3") == ["rest Bb4"]
  expect voice("C", second: "E4 G4", cello: "G3 E4") == ["G3+E4 E4+G4"]
}

test "a tie goes to the notes nearest a third of the way up each pan" {
  expect voice("C", second: "C4 C5 C6 C7 C8", cello: "E0 E1 E2 E3 E4 E5") == ["E2 C5"]
}
