import ./band { Role, Speed }
import ./outputs { remarks_on }
import ./samples { sample }

const with_runs = "| C5:1/4 D5:1/4 E5:7/2 | C5:4 | C5:1/3 D5:1/3 E5:10/3 |"

test "a melody that's too fast is reported, with the fastest tempo that fits" {
  expect remarks_on(sample(with_runs, ["lead player: 4"])) == [
    "lead: the melody is kept, but is too fast for the player in bars 1, 3; it fits at tempo 60",
  ]
  expect remarks_on(sample(with_runs, ["lead player: 4", "tempo: 61"]))
    == ["lead: the melody is kept, but is too fast for the player in bar 1; it fits at tempo 60"]
  expect remarks_on(sample(with_runs, ["lead player: 4", "tempo: 60"])).is_empty()
  expect remarks_on(sample(with_runs, ["lead player: 1"]))[0].ends_with("it needs a faster player")
}

test "thinning is reported" {
  expect remarks_on(sample("| [C] C5:4 | C5:4 |", ["second player: beginner"]))
    == ["second: thinned by 4 strokes to suit the player"]
}

test "a stroke that's struck late isn't counted as thinned" {
  settings: List<Text> = ["tempo: 126", "strum: held", "cello player: beginner"]
  expect remarks_on(sample("| [Csus4] F5:1/2 [C] E5:7/2 | [G7] D5:4 | [C] C5:4 |", settings))
    .is_empty()
}

test "a stroke that's tied is counted as thinned" {
  settings: List<Text> = ["tempo: 126", "strum: held", "cello player: beginner"]
  expect remarks_on(sample("| [C] E5:7/2 [F] F5:1/2 | ~:4 | [C] C5:4 |", settings))
    == ["cello: thinned by 1 stroke to suit the player"]
}

test "each missed chord is named as it's spelled, every time, with the bar where it starts" {
  settings: List<Text> = ["tempo: 126", "beats: 3", "strum: held", "cello player: beginner"]
  bars = "| [C] C5:5/2 [G7] D5:1/2 | [F] C5:5/2 [A#min/F] C5:1/2 | [C] C5:5/2 [G7] D5:1/2 "
    + "| [F] C5:11/4 [Dm] D5:1/4 | ~:1/4 [C] C5:11/4 |"
  expect remarks_on(sample(bars, settings)) == [
    "cello: thinned by 5 strokes to suit the player",
    "cello: misses G7 in bar 1, A#min/F in bar 2, G7 in bar 3, Dm in bar 4, as the player has no time",
  ]
}

test "each chord that a pan sits out is named once" {
  expect remarks_on(sample("| [F#] C5 [C] C5 [B] C5 [F#] C5 |", ["bass pan: C2 G2"]))
    == ["bass: rests during F#, B, as the pan lacks the notes"]
}

test "each backing player's troubles are reported, down to one stroke" {
  role = each(Role.second, Role.cello, Role.bass)
  settings: List<Text> = ["strum: held", "{role.name} pan: C3 G3", "{role.name} player: 1"]
  expect remarks_on(sample("| [C] C5 [G] C5 [F#] C5:2 |", settings)) == [
    "{role.name}: thinned by 1 stroke to suit the player",
    "{role.name}: misses G in bar 1, as the player has no time",
    "{role.name}: rests during F#, as the pan lacks the notes",
  ]
}

test "a hurried bar is numbered in the song's own meter" {
  expect remarks_on(sample("| C5:2 | C5:2 | C5:1/4 D5:7/4 |", ["beats: 2", "lead player: 4"]))
    == ["lead: the melody is kept, but is too fast for the player in bar 3; it fits at tempo 60"]
}

test "a faster practice tempo gets the bars and the ending of a song that's written at it" (
  own: Tempo,
  tempo: Tempo,
  speed: Speed,
) {
  song = sample(with_runs, ["tempo: {own}", "lead player: {speed}"])
  as_written = remarks_on(sample(with_runs, ["tempo: {tempo}", "lead player: {speed}"]))
  reworded = as_written.map(
    remark => remark.replace("the melody is kept, but is", "at {tempo}, the melody is")
  )
  last: List<Text> = ["recorded at {tempo} beats a minute"]
  expect practice_remarks(song, tempo) == if tempo > own { reworded + last } else { last }
}

test "a stand-in is the last remark, and is given for a missed chord but not for one that's sat out" {
  settings: List<Text> = ["strum: held", "bass pan: F2", "bass player: 1"]
  expect remarks_on(sample("| [F] C5 [A#] C5 [G] C5 [Dm] C5 | [Bb] C5:2 [A#] C5:2 |", settings))
    == [
      "bass: thinned by 2 strokes to suit the player",
      "bass: misses A# in bar 1, Dm in bar 1, as the player has no time",
      "bass: rests during G, as the pan lacks the notes",
      "bass: has a stand-in for the root of A#, Dm, Bb",
    ]
}
