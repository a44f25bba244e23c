// What slow players are given, from the song's text to their parts.
import ./arrange
import ./samples { sample }
import ./sheet
import ./song { Song }

const beginners: List<Text> = [
  "tempo: 126",
  "strum: held",
  "second player: beginner",
  "cello pan: C3-G4",
  "cello player: beginner",
  "bass player: beginner",
]

fn for_beginners(bars: Str, settings: [Text] = []) -> Song {
  sample(bars, samples.overridden(beginners, settings))
}

// The printed parts, from the second's on.
fn accompaniment(song: Song) -> Text {
  sheet.write(song, arrange.arrange(song)).split_text("\n\n").list()[2..].join("\n\n")
}

test "a long chord after a short one is struck late" {
  song = for_beginners("| [Csus4] F5:1/2 [C] E5:7/2 | [G7] D5:4 | [C] C5:4 |")
  expect accompaniment(song) == """
    SECOND
       1  Csus4 C  C4+G4 on 1 2
       2  G7       D4+G4 on 1
       3  C        C4+G4 on 1

    CELLO
       1  Csus4 C  F3+C4 on 1, E3+C4 on 2
       2  G7       F3+B3 on 1
       3  C        E3+C4 on 1

    BASS
       1  Csus4 C  C2 on 1 2
       2  G7       G2 on 1
       3  C        C2 on 1

    """
}

test "a late stroke waits for its own player, and stays out if there's no place for it" {
  song = for_beginners("| [C] E5 [F] F5 [G7] D5:2 | [Am] C5 [C/E] E5:3 | [C] C5:4 |", [
    "cello player: 3", "bass player: 2",
  ])
  expect accompaniment(song) == """
    SECOND
       1  C F G7  C4+G4 on 1, C4+A4 on 2, D4+G4 on 3
       2  Am C/E  C4+A4 on 1, C4+G4 on 2
       3  C       C4+G4 on 1

    CELLO
       1  C F G7  E3+C4 on 1, F3+C4 on 2, F3+B3 on 3
       2  Am C/E  E3+C4 on 1 2
       3  C       E3+C4 on 1

    BASS
       1  C F G7  C2 on 1, G2 on 3
       2  Am C/E  A2 on 1, E2 on 2&
       3  C       C2 on 1

    """
}

test "a waltz's bass strikes a chord late too" {
  song = for_beginners("| [Gsus4] C5:1/2 [G] B4:2 [C] C5:1/2 | ~:3 | C5:3 |", [
    "tempo: 144", "beats: 3", "strum: waltz",
  ])
  expect accompaniment(song) == """
    SECOND
       1  Gsus4 G C  C4+G4 on 1, B3+G4 on 2 3
       2  C          C4+G4 on 2 3
       3  C          C4+G4 on 1

    CELLO
       1  Gsus4 G C  D3+G3 on 1 2 3
       2  C          E3+G3 on 2 3
       3  C          E3+G3 on 1

    BASS
       1  Gsus4 G C  G2 on 1 2
       2  C          C2 on 1
       3  C          C2 on 1

    """
}
