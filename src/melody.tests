import ./outputs { printed, remarks_on }
import ./samples { sample }
import ./song { Beats }

// Names the notes that are left for a player on C5 to G5, without the sharps.
fn fitted(bars: Str, gap: Int) -> Text {
  fit(sample(bars).tune.melody, [72, 74, 76, 77, 79], 96, gap)
    .map(each => pitch.name(each.grip.low))
    .join(" ")
}

test "the longer note stays, even by a tick and off the beat" {
  expect fitted("| C5:1/4 D5:7/24 r:83/24 |", 12) == "D5"
  expect fitted("| C5:1/2 D5:1/4 ~:1/2 r:11/4 |", 13) == "D5"
}

test "of two as long, the one on the stronger beat stays" {
  expect fitted("| r:3 C5 | D5 r:3 |", 25) == "D5"
  expect fitted("| r:1/2 C5:1/2 D5:1/2 r:5/2 |", 13) == "D5"
  expect fitted("| r:1/4 C5:1/4 D5:1/4 r:13/4 |", 7) == "D5"
}

test "of two as long and as strong, the earlier stays" {
  expect fitted("| r C5 D5 r |", 25) == "C5"
}

test "a note isn't dropped for one that's dropped itself, or that the pan lacks" {
  expect fitted("| C5:1/4 D5:1/3 E5:41/12 |", 12) == "C5 E5"
  expect fitted("| C5:1/4 F#5:15/4 |", 12) == "C5"
}

test "a pan with none of the melody has nothing to play" { expect fitted("| A4:4 |", 1) == "" }

test "a named lead leaves out what their pan lacks, and the rest is thinned" {
  bars = "| [C] E5:3/4 E5:1/4 G5:1/2 E5:1/4 D5:1/4 C5:1/4 D5:1/4 E5:1/4 F5:1/4 G5 "
    + "| [G7] F#5:1/4 G5:1/4 F5:1/2 D5:1/4 F5:3/4 B4:2 | [C] C5:4 |"
  song = sample(bars, [
    "title: Quick Tune",
    "strum: held",
    "cello pan: C3-G4",
    "lead player Ana: beginner",
    "lead player Raj: beginner",
    "lead pan Raj: C5 D5 E5 F5 G5 A5",
  ])
  expect printed(song) == """
    Quick Tune
    120 beats a minute, 4 in a bar, held strum

    LEAD
       1  C   E5 on 1 1a, G5 on 2, E5 on 2&, D5 on 2a, C5 on 3, D5 on 3e, E5 on 3&, F5 on 3a, G5 on 4
       2  G7  F#5 on 1, G5 on 1e, F5 on 1&, D5 on 2, F5 on 2e, B4 on 3 (roll 2)
       3  C   C5 on 1 (roll 4)

    LEAD Ana
       1  C   E5 on 1, G5 on 2, E5 on 2&, C5 on 3, E5 on 3&, G5 on 4
       2  G7  F#5 on 1, F5 on 1& 2e, B4 on 3
       3  C   C5 on 1

    LEAD Raj
       1  C   E5 on 1, G5 on 2, E5 on 2&, C5 on 3, E5 on 3&, G5 on 4
       2  G7  F5 on 1& 2e
       3  C   C5 on 1

    SECOND
       1  C   C4+E4 on 1 (roll 4)
       2  G7  B3+F4 on 1 (roll 4)
       3  C   C4+E4 on 1 (roll 4)

    CELLO
       1  C   E3+G3 on 1 (roll 4)
       2  G7  D3+G3 on 1 (roll 4)
       3  C   E3+G3 on 1 (roll 4)

    BASS
       1  C   C2 on 1 (roll 4)
       2  G7  G2 on 1 (roll 4)
       3  C   C2 on 1 (roll 4)

    """
  expect remarks_on(song) == [
    "lead Ana: thinned by 6 strokes to suit the player",
    "lead Raj: thinned by 6 strokes to suit the player",
    "lead Raj: leaves out B4, F#5, as the pan lacks the notes",
  ]
}

table Length | ticks: Int {
  tick       | 1
  sixteenth  | 6
  triplet    | 8
  eighth     | 12
  beat       | 24
  long       | 60
}

type Gap = Int where 1 <= it <= 120

test "it agrees with a plain model, which tries the notes from the highest rank down" (
  written: List<(Length, Bool)>,
  beats: Beats,
  gap: Gap,
) {
  var melody = List<Note>(), start = 0
  for (length, is_on_pan) in written {
    grip = note.Grip.single(if is_on_pan { 60 } else { 61 })
    melody.push(Note { start, end: start + length.ticks, grip })
    start += length.ticks
  }

  lowest_first = melody.sorted_by(
    each => (
      each.end - each.start,
      [each.start % (24 * beats) == 0, each.start % 24 == 0, each.start % 12 == 0],
      -each.start,
    )
  )
  var kept = List<Note>()
  for each in reverse lowest_first {
    if each.grip.low == 60 and kept.all(other => (other.start - each.start).abs() >= gap) {
      kept.push(each)
    }
  }

  expect fit(melody, [60], 24 * beats, gap).map(each => Note { ..each, weight: 0 })
    == kept.sorted_by(each => each.start)
}
