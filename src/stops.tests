// How the parts show an [NC] that stops a chord partway through a bar.
import ./outputs { bar_lines, printed }
import ./samples { band_of, sample }

test "beginners who let a chord ring are told when to stop it" {
  settings = band_of("beginner") + ["title: Stop", "strum: held", "cello pan: B2-G4"]
  expect printed(sample("| [C] C5 [NC] r:3 |", settings)) == """
    Stop
    120 beats a minute, 4 in a bar, held strum

    LEAD
       1  C NC  C5 on 1

    SECOND
       1  C NC  C4+G4 on 1, stop on 2

    CELLO
       1  C NC  E3+G3 on 1, stop on 2

    BASS
       1  C NC  C2 on 1, stop on 2

    """
}

test "the band stops and comes in again, while the leads play on" {
  bars = "| r:3 [C] G4 | E5 [NC] D5 [C] C5:2 | ~:3/2 [NC] r:1/2 D5 E5 | [G7] D5:4 "
    + "| [NC] B4:2 [C] C5:2 |"
  settings = band_of("intermediate") + [
    "title: Breaks",
    "tempo: 100",
    "strum: held",
    "cello pan: B2-G4",
    "lead player Ana: beginner",
    "cello player Ben: beginner",
  ]
  expect printed(sample(bars, settings)) == """
    Breaks
    100 beats a minute, 4 in a bar, held strum

    LEAD
       1  C       G4 on 4
       2  C NC C  E5 on 1, D5 on 2, C5 on 3 (roll 7/2)
       3  C NC    keep rolling, D5 on 3, E5 on 4
       4  G7      D5 on 1 (roll 4)
       5  C       B4 on 1 (roll 2), C5 on 3 (roll 2)

    LEAD Ana
       1  C       G4 on 4
       2  C NC C  E5 on 1, D5 on 2, C5 on 3
       3  C NC    let ring, D5 on 3, E5 on 4
       4  G7      D5 on 1
       5  C       B4 on 1, C5 on 3

    SECOND
       1  C       C4+E4 on 4
       2  C NC C  C4+E4 on 1, stop on 2, C4+E4 on 3 (roll 2)
       3  C NC    C4+E4 on 1, stop on 2&
       4  G7      B3+F4 on 1 (roll 4)
       5  C       C4+E4 on 3 (roll 2)

    CELLO
       1  C       E3+G3 on 4
       2  C NC C  E3+G3 on 1, stop on 2, E3+G3 on 3 (roll 2)
       3  C NC    E3+G3 on 1, stop on 2&
       4  G7      D3+G3 on 1 (roll 4)
       5  C       E3+G3 on 3 (roll 2)

    CELLO Ben
       1  C       E3+G3 on 4
       2  C NC C  E3+G3 on 1, stop on 2, E3+G3 on 3
       3  C NC    E3+G3 on 1, stop on 2&
       4  G7      D3+G3 on 1
       5  C       E3+G3 on 3

    BASS
       1  C       C2 on 4
       2  C NC C  C2 on 1, stop on 2, C2 on 3 (roll 2)
       3  C NC    C2 on 1, stop on 2&
       4  G7      G2 on 1 (roll 4)
       5  C       C2 on 3 (roll 2)

    """
}

test "a player whose strum has already ended isn't told to stop" {
  bars = "| [C] C5:2 [NC] D5 E5 | [F] F5 [NC] r [G7] G5:2 | [C] C5:4 |"
  song = sample(bars, ["title: Reggae Break", "tempo: 80", "strum: reggae", "cello pan: B2-G4"])
  expect printed(song) == """
    Reggae Break
    80 beats a minute, 4 in a bar, reggae strum

    LEAD
       1  C NC     C5 on 1 (roll 2), D5 on 3, E5 on 4
       2  F NC G7  F5 on 1, G5 on 3 (roll 2)
       3  C        C5 on 1 (roll 4)

    SECOND
       1  C NC     C4+G4 on 2
       2  F NC G7  C4+A4 on 1, stop on 2, D4+G4 on 4
       3  C        C4+G4 on 1 (roll 4)

    CELLO
       1  C NC     E3+C4 on 1& 2&, stop on 3
       2  F NC G7  F3+C4 on 1&, stop on 2, F3+B3 on 3& 4&
       3  C        E3+C4 on 1 (roll 4)

    BASS
       1  C NC     C2 on 1 1a, G2 on 2&, stop on 3
       2  F NC G7  F2 on 1 1a, stop on 2, G2 on 3, B2 on 4, D2 on 4&
       3  C        C2 on 1 (roll 4)

    """
}

test "a roll is stopped too, and each stop in a bar is shown" {
  song = sample("| [C] r:2 [NC] r:1/2 [C] r:5/6 [NC] r:2/3 |", ["strum: held"])
  expect bar_lines(song, "bass")
    == ["   1  C NC C NC  C2 on 1 (roll 2), stop on 3, C2 on 3&, stop on 4+1/3"]
}

test "a note that's held over a bar line is stopped in the bar where it ends" {
  settings: List<Text> = ["tempo: 126", "strum: held", "bass player Al: beginner"]
  expect bar_lines(sample("| r:7/2 [C] r:1/2 | r [NC] r:3 | r:4 |", settings), "bass-Al")
    == ["   1  C     C2 on 4&", "   2  C NC  let ring, stop on 2", "   3  NC    rest"]
  rolled = sample("| r:15/4 [C] r:1/4 | r:2 [NC] r:2 | r:4 |", ["strum: held", "bass player: 5"])
  expect bar_lines(rolled, "bass")[1] == "   2  C NC  keep rolling, stop on 3"
}
