const sample = """
  # A comment
  title: Sea: a shanty
  tempo: 90
  beats: 3
  lead pan: C4-E6
  lead player: advanced
  second pan: F#3-C#6
  second  player : 5
  cello pan: C3 E3 G3
  cello player: intermediate
  bass pan: C2-F3
  bass player: beginner
  strum: waltz
  | [C] C5 E5 G5 |
  | [G7] F5:3
  """

test "reads every setting and the bars" {
  song = parse(sample)
  expect song.title == "Sea: a shanty" and song.tempo == 90 and song.beats == 3
  expect song.style == :waltz
  expect song.players.map(player => Int(player.speed)) == [12, 5, 7, 4]
  expect song.player(:cello).pan == [48, 52, 55]
  expect song.tune.length == 144 and song.tune.melody.size == 4 and song.tune.spans.size == 2
}

test "a song is an untitled calypso in four, unless it says otherwise" {
  plain = sample.replace("title:", "#").replace("beats:", "#").replace("strum:", "#")
  song = parse(plain.replace("G5 |", "G5:2 |").replace("F5:3", "F5:4"))
  expect song.title == "Untitled" and song.beats == 4 and song.style == :calypso
}

test "a file from Windows reads the same" {
  expect parse("\u{feff}" + sample.replace("\n", "\r\n")) == parse(sample)
}

test "a mistake is explained, with its line" {
  (good, bad, line, message) = each(
    ("tempo: 90", "tempo: 0", 3, "tempo has to be 20 to 300 beats a minute"),
    ("tempo: 90", "temp: 90", 3, "there's no setting \"temp\""),
    ("beats: 3", "tempo: 90", 4, "tempo is given twice"),
    ("beats: 3", "beats: 17", 4, "beats has to be 1 to 16"),
    ("beats: 3", "", 14, "the beats in bar 1 add up to 3, not 4"),
    ("waltz", "polka", 13, "strum has to be calypso, reggae, waltz or held"),
    ("C3 E3 G3", "", 9, "cello pan has to be notes or rising runs, such as G3 A3 C4-E5"),
    ("| [C] C5", "C5", 14, "expected a setting such as \"tempo: 112\", or bars that start with |"),
  )
  expect parse(sample.replace(good, bad)) fails BadSong { line, message }
}

test "what's missing is named" {
  expect parse("") fails BadSong {
    line: none,
    message: "it needs a line \"tempo:\" with 20 to 300 beats a minute",
  }

  expect parse(sample.replace("|", "#")) fails BadSong { line: none, message: "it has no bars" }
}
