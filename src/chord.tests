// Spells out the notes from C4 to B4 that belong to the chord.
fn spell(name: Str) -> Text {
  chord = parse(name) else return "no chord"
  var names = List<Text>()
  for note in 60..72 {
    if chord.has(note) { names.push(pitch.name(note).trim_suffix("4")) }
  }

  names.join(" ")
}

test "a chord has its own notes and its bass note, in every octave" (note: Pitch) {
  expect parse("F/G")?.has(note) == (note % 12 is 0 | 5 | 7 | 9)
}

test "each kind of chord has the notes that a chord book gives it" {
  (name, notes) = each(
    ("C", "C E G"),
    ("Bbmaj", "D F Bb"),
    ("Am", "C E A"),
    ("F#min", "C# F# A"),
    ("Bdim", "D F B"),
    ("Caug", "C E Ab"),
    ("G+", "Eb G B"),
    ("Dsus2", "D E A"),
    ("Dsus4", "D G A"),
    ("Csus", "C F G"),
    ("F6", "C D F A"),
    ("Dm6", "D F A B"),
    ("G7", "D F G B"),
    ("Fmaj7", "C E F A"),
    ("CM7", "C E G B"),
    ("Em7", "D E G B"),
    ("Amin7", "C E G A"),
    ("Cmmaj7", "C Eb G B"),
    ("Bm7b5", "D F A B"),
    ("C#dim7", "C# E G Bb"),
    ("C7#5", "C E Ab Bb"),
    ("Gaug7", "Eb F G B"),
    ("G7sus4", "C D F G"),
    ("Cadd9", "C D E G"),
    ("C9", "C D E G Bb"),
    ("Cmaj9", "C D E G B"),
    ("Dm9", "C D E F A"),
    ("G7b9", "D F G Ab B"),
    ("E7#9", "D E G Ab B"),
    ("G13", "D E F G A B"),
    ("Cb", "Eb F# B"),
    ("C/E", "C E G"),
    ("F/G", "C F G A"),
  )
  expect spell(name) == notes
}

// The voicings and the bass line go by a tone's place in this order.
test "a chord's tones are its root, third, fifth and seventh, and then any others" {
  (kinds, steps) = each(
    ("maj", "0 4 7"),
    ("m min", "0 3 7"),
    ("dim", "0 3 6"),
    ("aug +", "0 4 8"),
    ("sus2", "0 2 7"),
    ("sus sus4", "0 5 7"),
    ("6", "0 4 7 9"),
    ("m6", "0 3 7 9"),
    ("7", "0 4 7 10"),
    ("maj7 M7", "0 4 7 11"),
    ("m7 min7", "0 3 7 10"),
    ("mmaj7", "0 3 7 11"),
    ("m7b5", "0 3 6 10"),
    ("dim7", "0 3 6 9"),
    ("7#5 aug7", "0 4 8 10"),
    ("7sus4", "0 5 7 10"),
    ("add9", "0 4 7 2"),
    ("9", "0 4 7 10 2"),
    ("maj9", "0 4 7 11 2"),
    ("m9", "0 3 7 10 2"),
    ("7b9", "0 4 7 10 1"),
    ("7#9", "0 4 7 10 3"),
    ("13", "0 4 7 10 9 2"),
  )
  for kind in kinds.words() {
    expect parse("C{kind}")?.tones.map(tone => "{tone}").join(" ") == steps
  }
}

test "the bass is the root, or the note after the slash" {
  expect parse("Dm")?.bass == 2
  expect parse("D/F#")?.bass == 6
  expect parse("Abm/Cb")?.bass == 11 and parse("Cb")?.bass == 11
}

test "other words aren't chords" {
  expect parse(each("", "H", "c", "Cx", "C/", "C/E4", "C/E/G", "/E", "C 7")) is none
}
