const sample = """
  # A comment
  title: Sea: a shanty
  tempo: 90
  beats: 3
  lead pan: C4-E6
  lead player: advanced
  second pan: F#3-C#6
  second  player : 5
  cello pan: C3 E3 G3
  cello player: intermediate
  bass pan: C2-F3
  bass player: beginner
  strum: waltz
  | [C] C5 E5 G5 |
  | [G7] F5:3
  """

test "reads every setting and the bars" {
  song = parse(sample)
  expect song.title == "Sea: a shanty" and song.tempo == 90 and song.beats == 3
  expect song.style == :waltz
  expect song.players.map(player => Int(player.speed)) == [12, 5, 7, 4]
  expect song.player(:cello).pan == [48, 52, 55]
  expect song.tune.length == 144 and song.tune.melody.size == 4 and song.tune.spans.size == 2
}

test "a song is an untitled calypso in four, unless it says otherwise" {
  plain = sample.replace("title:", "#").replace("beats:", "#").replace("strum:", "#")
  song = parse(plain.replace("G5 |", "G5:2 |").replace("F5:3", "F5:4"))
  expect song.title == "Untitled" and song.beats == 4 and song.style == :calypso
}

test "a file from Windows reads the same" {
  expect parse("\u{feff}" + sample.replace("\n", "\r\n")) == parse(sample)
}

test "a mistake is explained, with its line" {
  (good, bad, line, message) = each(
    ("tempo: 90", "tempo: 0", 3, "tempo has to be 20 to 300 beats a minute"),
    ("tempo: 90", "temp: 90", 3, "there's no setting \"temp\""),
    ("beats: 3", "tempo: 90", 4, "tempo is given twice"),
    ("beats: 3", "beats: 17", 4, "beats has to be 1 to 16"),
    ("beats: 3", "", 14, "the beats in bar 1 add up to 3, not 4"),
    ("waltz", "polka", 13, "strum has to be calypso, reggae, waltz or held"),
    ("C3 E3 G3", "", 9, "cello pan has to be notes or rising runs, such as G3 A3 C4-E5"),
    ("| [C] C5", "C5", 14, "expected a setting such as \"tempo: 112\", or bars that start with |"),
  )
  expect parse(sample.replace(good, bad)) fails BadSong { line, message }
}

test "what's missing is named" {
  expect parse("") fails BadSong {
    line: none,
    message: "it needs a line \"tempo:\" with 20 to 300 beats a minute",
  }

  expect parse(sample.replace("|", "#")) fails BadSong { line: none, message: "it has no bars" }
}

// These lines start at line 16.
fn with_lines(lines: [Text]) -> Song { parse("{sample}\n{lines.join("\n")}") }

test "named players come in the order of their player lines, with their own pan or their part's" {
  song =
    with_lines(["bass pan Jo: D2 G2", "cello  player  Mary-Ann2 : beginner", "bass player Jo: 9"])
  expect song.named == [
    Player { role: :cello, name: "Mary-Ann2", pan: [48, 52, 55], speed: 4 },
    Player { role: :bass, name: "Jo", pan: [38, 43], speed: 9 },
  ]
  expect Song { ..song, named: [] } == parse(sample)
}

test "a name is any 1 to 20 letters, digits and hyphens" {
  name = each("A", "-", "7", "pan", "lead", "AZaz09-AZaz09-AZaz09")
  expect with_lines(["lead player {name}: 4"]).named.map(player => player.name) == [name]
}

test "any other name is refused, at its line" {
  name = each("AZaz09-AZaz09-AZaz09a", "Mary Ann", "Zoë", "a_b", "a/b", "..", "O'Neil", "@", "[")
  line = each("lead player {name}: 4", "lead pan {name}: C4")
  expect with_lines([line]) fails BadSong {
    line: 16,
    message: "a name has to be 1 to 20 of A-Z, a-z, digits and hyphens, and \"{name}\" isn't",
  }
}

test "a mistake about a named player is explained, with its line" {
  taken = "there's already a player named Ben, on line 16"
  (bad, message) = each(
    ("cello player Ben: 4", taken),
    ("cello player BEN: 4", taken),
    ("bass player ben: 4", taken),
    ("second pan Ben: C4-C5", "this pan needs a line \"second player Ben:\""),
    ("cello pan ben: C4", "this pan needs a line \"cello player ben:\""),
    ("cello pan Eve: C4", "this pan needs a line \"cello player Eve:\""),
    ("cello pan Ben:", "cello pan Ben has to be {good_pan}"),
    ("cello player Eve: fast", "cello player Eve has to be {good_speed}"),
    ("viola player Eve: 4", "there's no setting \"viola player Eve\""),
    ("cello speed Eve: 4", "there's no setting \"cello speed Eve\""),
  )
  expect with_lines(["cello player Ben: beginner", bad]) fails BadSong { line: 17, message }
}

test "a named player has one pan" {
  expect with_lines([
    "cello pan Ben: C4",
    "cello player Ben: 4",
    "cello pan Ben: D4",
  ]) fails BadSong { line: 18, message: "cello pan Ben is given twice" }
}

test "a named player doesn't make up for the unnamed one" {
  expect parse(sample.replace("bass player:", "bass player Jo:")) fails BadSong {
    line: none,
    message: "it needs a line \"bass player:\" with {good_speed}",
  }
}
