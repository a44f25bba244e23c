import ./band { Role }
import ./outputs { printed, remarks_on }
import ./samples { chord_of, pan_of, sample }

// Names what a player on this pan strikes in place of notes such as "E3+G3", or of a "rest".
fn refitted(written: Str, name: Str, pan: Str, role: Role = :cello) -> Text {
  pitches = written.split('+').filter_map(pitch.parse)
  given = pitches.last().map(high => Shape.strummed(Grip { low: pitches[0], high }))
  player = Player { role, name: "Ben", pan: pan_of(pan), speed: 4 }
  own = shape(given, chord_of(name), player) else return "rest"
  expect own == Shape.strummed(own.root)
  own.root.pitches().map(pitch.name).join("+")
}

test "notes that the pan has are kept" { expect refitted("E3+C4", "C", "C2-C6") == "E3+C4" }

test "a lacking note becomes its nearest octave, however near the chord's other notes are" {
  expect refitted("E4", "C", "E1 C4 G4 E6") == "E6"
  expect refitted("E4", "C", "E3 E5") == "E3"
}

test "with no octave, it becomes the nearest note of the chord" {
  expect refitted("E4", "C", "C4 F4 G4") == "G4"
  expect refitted("D4", "G7", "B3 C4 F4") == "B3"
}

test "two notes may change places" { expect refitted("E3+C4", "C", "C4 E4") == "C4+E4" }

test "two notes are both played only from a minor third to a major sixth apart" {
  expect refitted("E3+G3", "C", "E4 G4") == "E4+G4"
  expect refitted("E3+G3", "C", "G3 E4") == "G3+E4"
  expect refitted("E3+G3", "C7", "Bb3 C4") == "Bb3"
  expect refitted("D3+F3", "G7", "F3 G3") == "F3"
  expect refitted("B3+F4", "G7", "A3 G3 F4") == "G3"
  expect refitted("C4+E4", "Cadd9", "C4 D4") == "C4"
}

test "where the unnamed player sits out, it's the pan's lowest note of the chord" {
  expect refitted("rest", "G7", "C3 F3 G3 B3", each(Role.second, Role.cello, Role.bass)) == "F3"
}

test "a player sits out only if their pan has no note of the chord" {
  expect refitted(each("rest", "D3+G3"), "G7", "C3 E3 A3") == "rest"
}

test "a slash note outside the chord is only for basses" {
  written = each("rest", "E3")
  inner = each(Role.second, Role.cello)
  expect refitted(written, "Am/F#", "F#3 C4", :bass) == "F#3"
  expect refitted(written, "Am/F#", "F#3 C4", inner) == "C4"
  expect refitted(written, "Am/F#", "F#3", inner) == "rest"
}

test "a named player's notes move onto their own pan" {
  song = sample("| [C] E5:4 | [F] F5:4 | [G7] D5:4 | [Eb/F] Eb5:2 [Abm/D] Eb5:2 | [C] C5:4 |", [
    "title: Small Pans",
    "tempo: 100",
    "strum: held",
    "cello pan: C3-G4",
    "second pan Kit: C4 D4 F4 F#4 G4 A4",
    "second player Kit: intermediate",
    "cello player Ben: beginner",
    "cello pan Ben: G3 A3 C4 D4 E4",
    "cello player Eve: advanced",
    "cello pan Eve: C3 F3 E4 C5",
  ])
  expect printed(song) == """
    Small Pans
    100 beats a minute, 4 in a bar, held strum

    LEAD
       1  C           E5 on 1 (roll 4)
       2  F           F5 on 1 (roll 4)
       3  G7          D5 on 1 (roll 4)
       4  Eb/F Abm/D  Eb5 on 1 (roll 2) 3 (roll 2)
       5  C           C5 on 1 (roll 4)

    SECOND
       1  C           C4+G4 on 1 (roll 4)
       2  F           C4+A4 on 1 (roll 4)
       3  G7          D4+G4 on 1 (roll 4)
       4  Eb/F Abm/D  Eb4+G4 on 1 (roll 2), Eb4+Ab4 on 3 (roll 2)
       5  C           E4+G4 on 1 (roll 4)

    SECOND Kit
       1  C           C4+G4 on 1 (roll 4)
       2  F           C4+A4 on 1 (roll 4)
       3  G7          D4+G4 on 1 (roll 4)
       4  Eb/F Abm/D  G4 on 1 (roll 2)
       5  C           G4 on 1 (roll 4)

    CELLO
       1  C           E3+C4 on 1 (roll 4)
       2  F           F3+C4 on 1 (roll 4)
       3  G7          F3+B3 on 1 (roll 4)
       4  Eb/F Abm/D  Eb3+Bb3 on 1 (roll 2), Eb3+B3 on 3 (roll 2)
       5  C           E3+C4 on 1 (roll 4)

    CELLO Ben
       1  C           C4+E4 on 1
       2  F           A3+C4 on 1
       3  G7          G3+D4 on 1
       4  Eb/F Abm/D  G3 on 1
       5  C           C4+E4 on 1

    CELLO Eve
       1  C           C3 on 1 (roll 4)
       2  F           C3+F3 on 1 (roll 4)
       3  G7          F3 on 1 (roll 4)
       4  Eb/F Abm/D  rest
       5  C           C3 on 1 (roll 4)

    BASS
       1  C           C2 on 1 (roll 4)
       2  F           F2 on 1 (roll 4)
       3  G7          G2 on 1 (roll 4)
       4  Eb/F Abm/D  F2 on 1 (roll 2), D2 on 3 (roll 2)
       5  C           C2 on 1 (roll 4)

    """
  expect remarks_on(song) == [
    "second Kit: rests during Abm/D, as the pan lacks the notes",
    "cello Ben: rests during Abm/D, as the pan lacks the notes",
    "cello Eve: rests during Eb/F, Abm/D, as the pan lacks the notes",
  ]
}

test "a named bass keeps the bass line's rhythm, and may play a slash note" {
  song = sample("| [C] E5:4 | [D7] D5:1/2 [G/B] D5:7/2 | [Am/F#] E5:4 | [C] C5:4 |", [
    "title: Two Basses",
    "tempo: 126",
    "strum: calypso",
    "cello pan: C3-G4",
    "bass player Lee: 2",
    "bass pan Lee: D2 G2 B2 C3",
    "bass player Jo: advanced",
    "bass pan Jo: F#2 G2 A2 C3 D3",
  ])
  expect printed(song) == """
    Two Basses
    126 beats a minute, 4 in a bar, calypso strum

    LEAD
       1  C       E5 on 1 (roll 4)
       2  D7 G/B  D5 on 1 1& (roll 7/2)
       3  Am/F#   E5 on 1 (roll 4)
       4  C       C5 on 1 (roll 4)

    SECOND
       1  C       C4+G4 on 1& 1a 2& 2a 3& 3a 4& 4a
       2  D7 G/B  C4+F#4 on 1, B3+G4 on 1& 1a 2& 2a 3& 3a 4& 4a
       3  Am/F#   C4+A4 on 1& 1a 2& 2a 3& 3a 4& 4a
       4  C       C4+G4 on 1 (roll 4)

    CELLO
       1  C       E3+G3 on 1 1a 2& 3 3a 4&
       2  D7 G/B  D3+A3 on 1, D3+B3 on 1a 2& 3 3a 4&
       3  Am/F#   E3+C4 on 1 1a 2& 3 3a 4&
       4  C       E3+C4 on 1 (roll 4)

    BASS
       1  C       C2 on 1, G2 on 2, C2 on 3, E2 on 3a, G2 on 4&
       2  D7 G/B  D2 on 1, B2 on 1&, D3 on 2, B2 on 3 3a, D3 on 4&
       3  Am/F#   F#2 on 1, E2 on 2, F#2 on 3, C2 on 3a, E2 on 4&
       4  C       C2 on 1 (roll 4)

    BASS Lee
       1  C       C3 on 1 3
       2  D7 G/B  D2 on 1, B2 on 3
       3  Am/F#   C3 on 1 3
       4  C       C3 on 1

    BASS Jo
       1  C       C3 on 1, G2 on 2, C3 on 3, G2 on 3a 4&
       2  D7 G/B  D3 on 1 1& 2 3 3a 4&
       3  Am/F#   F#2 on 1 2 3, C3 on 3a, F#2 on 4&
       4  C       C3 on 1 (roll 4)

    """
  expect remarks_on(song) == [
    "bass Lee: thinned by 10 strokes to suit the player",
    "bass Lee: has a stand-in for the root of Am/F#",
    "bass Jo: has a stand-in for the root of G/B",
  ]
}
