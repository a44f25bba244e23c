// The remarks, and the lists from shortfall.stet that they put into words.
import ./arrange
import ./arrangement { Part }
import ./band { Role, Speed }
import ./drawn { Harmony, Lesson }
import ./outputs { printed, remarks_on }
import ./samples { band_of, sample }

const with_runs = "| C5:1/4 D5:1/4 E5:7/2 | C5:4 | C5:1/3 D5:1/3 E5:10/3 |"

test "a melody that's too fast is reported, with the fastest tempo that fits" {
  expect remarks_on(sample(with_runs, ["lead player: 4"])) == [
    "lead: the melody is kept, but is too fast for the player in bars 1, 3; it fits at tempo 60",
  ]
  expect remarks_on(sample(with_runs, ["lead player: 4", "tempo: 61"]))
    == ["lead: the melody is kept, but is too fast for the player in bar 1; it fits at tempo 60"]
  expect remarks_on(sample(with_runs, ["lead player: 4", "tempo: 60"])).is_empty()
  expect remarks_on(sample(with_runs, ["lead player: 1"]))[0].ends_with("it needs a faster player")
}

test "a hurried bar is numbered in the song's own meter" {
  expect remarks_on(sample("| C5:2 | C5:2 | C5:1/4 D5:7/4 |", ["beats: 2", "lead player: 4"]))
    == ["lead: the melody is kept, but is too fast for the player in bar 3; it fits at tempo 60"]
}

test "a faster practice tempo gets the bars and the ending of a song that's written at it" (
  own: Tempo,
  tempo: Tempo,
  speed: Speed,
) {
  song = sample(with_runs, ["tempo: {own}", "lead player: {speed}"])
  as_written = remarks_on(sample(with_runs, ["tempo: {tempo}", "lead player: {speed}"]))
  reworded = as_written.map(
    remark => remark.replace("the melody is kept, but is", "at {tempo}, the melody is")
  )
  last: List<Text> = ["recorded at {tempo} beats a minute"]
  expect practice_remarks(song, tempo) == if tempo > own { reworded + last } else { last }
}

test "thinning is reported" {
  expect remarks_on(sample("| [C] C5:4 | C5:4 |", ["second player: beginner"]))
    == ["second: thinned by 4 strokes to suit the player"]
}

test "a stroke that's struck late isn't counted as thinned" {
  settings: List<Text> = ["tempo: 126", "strum: held", "cello player: beginner"]
  expect remarks_on(sample("| [Csus4] F5:1/2 [C] E5:7/2 | [G7] D5:4 | [C] C5:4 |", settings))
    .is_empty()
}

test "a stroke that's tied is counted as thinned" {
  settings: List<Text> = ["tempo: 126", "strum: held", "cello player: beginner"]
  expect remarks_on(sample("| [C] E5:7/2 [F] F5:1/2 | ~:4 | [C] C5:4 |", settings))
    == ["cello: thinned by 1 stroke to suit the player"]
}

test "each missed chord is named as it's spelled, every time, with the bar where it starts" {
  settings: List<Text> = ["tempo: 126", "beats: 3", "strum: held", "cello player: beginner"]
  bars = "| [C] C5:5/2 [G7] D5:1/2 | [F] C5:5/2 [A#min/F] C5:1/2 | [C] C5:5/2 [G7] D5:1/2 "
    + "| [F] C5:11/4 [Dm] D5:1/4 | ~:1/4 [C] C5:11/4 |"
  expect remarks_on(sample(bars, settings)) == [
    "cello: thinned by 5 strokes to suit the player",
    "cello: misses G7 in bar 1, A#min/F in bar 2, G7 in bar 3, Dm in bar 4, as the player has no time",
  ]
}

test "each chord that a pan sits out is named once" {
  expect remarks_on(sample("| [F#] C5 [C] C5 [B] C5 [F#] C5 |", ["bass pan: C2 G2"]))
    == ["bass: rests during F#, B, as the pan lacks the notes"]
}

test "each backing player's troubles are reported, down to one stroke" {
  role = each(Role.second, Role.cello, Role.bass)
  settings: List<Text> = ["strum: held", "{role.name} pan: C3 G3", "{role.name} player: 1"]
  expect remarks_on(sample("| [C] C5 [G] C5 [F#] C5:2 |", settings)) == [
    "{role.name}: thinned by 1 stroke to suit the player",
    "{role.name}: misses G in bar 1, as the player has no time",
    "{role.name}: rests during F#, as the pan lacks the notes",
  ]
}

test "a stand-in is the last remark, and is given for a missed chord but not for one that's sat out" {
  settings: List<Text> = ["strum: held", "bass pan: F2", "bass player: 1"]
  expect remarks_on(sample("| [F] C5 [A#] C5 [G] C5 [Dm] C5 | [Bb] C5:2 [A#] C5:2 |", settings))
    == [
      "bass: thinned by 2 strokes to suit the player",
      "bass: misses A# in bar 1, Dm in bar 1, as the player has no time",
      "bass: rests during G, as the pan lacks the notes",
      "bass: has a stand-in for the root of A#, Dm, Bb",
    ]
}

test "each bass who has a stand-in for a root is reported, even if their own pan has the root" {
  song = sample(
    "| [C] C5:4 | [G7] D5:2 [G/F#] D5:2 | [C] C5:4 |",
    band_of("beginner") + [
      "title: Small Bass",
      "strum: held",
      "cello pan: B2-G4",
      "bass pan: D2 E2 G2 A2 B2",
      "bass player Al: 4",
      "bass pan Al: C2-F3",
    ],
  )
  expect printed(song) == """
    Small Bass
    120 beats a minute, 4 in a bar, held strum

    LEAD
       1  C        C5 on 1
       2  G7 G/F#  D5 on 1 3
       3  C        C5 on 1

    SECOND
       1  C        C4+E4 on 1
       2  G7 G/F#  B3+F4 on 1, B3+G4 on 3
       3  C        C4+G4 on 1

    CELLO
       1  C        E3+G3 on 1
       2  G7 G/F#  D3+G3 on 1 3
       3  C        E3+G3 on 1

    BASS
       1  C        E2 on 1
       2  G7 G/F#  G2 on 1 3
       3  C        E2 on 1

    BASS Al
       1  C        E2 on 1
       2  G7 G/F#  G2 on 1 3
       3  C        E2 on 1

    """
  expect remarks_on(song) == [
    "bass: has a stand-in for the root of C, G/F#",
    "bass Al: has a stand-in for the root of C, G/F#",
  ]
}

// The chords whose first note in this part isn't the one that their name asks of a bass.
fn off_root(lesson: Lesson, part: Part) -> List<Text> {
  var labels = List<Text>(), previous = Harmony.silence, is_awaited = false
  for tick in 0..96 * lesson.bars.size {
    bar = lesson.bars[tick / 96]
    harmony = if tick % 96 < bar.change { bar.first } else { bar.second }
    if harmony != previous { is_awaited = true }
    previous = harmony
    if is_awaited and part.notes.first_where(each => each.start == tick) is some(first) {
      name = pitch.name(first.grip.low)
      if name[..name.size - 1] != harmony.bass { labels.push_unique(harmony.label) }
      is_awaited = false
    }
  }

  labels
}

test "whenever a bass has a stand-in for a root, that's their last remark, and nobody else has it" (
  lesson: Lesson,
) {
  song = lesson.song([0, 1, 2, 3, 4])
  said = remarks_on(song)

  // Nobody is thinned at this tempo and speed.
  quick = song.named.map(player => band.Player { ..player, speed: 30 })
  var expected = List<Text>()
  for part in arrange.arrange(Song { ..song, tempo: 20, named: quick }).in_printed_order() {
    labels = off_root(lesson, part)
    if part.player.role != :bass or labels.is_empty() { continue }
    who = part.player.label(" ")
    expected.push("{who}: has a stand-in for the root of {labels.join(", ")}")
    expect said.filter(remark => remark.starts_with("{who}:")).last() == expected.last()
  }

  expect said.filter(remark => remark.contains("stand-in")) == expected
}
