// Reads a song file, which has settings such as "tempo: 112", and bars, whose lines start with "|".
import ./band { Player, Role }
import ./bars { BadLine, BarReader }
import ./note { ticks_per_beat }
import ./rhythm { Style }
import ./tune { Tune }

pub type Tempo = Int where 20 <= it <= 300  // beats a minute
pub type Beats = Int where 1 <= it <= 16    // beats in a bar

pub data Song {
  title: Text,
  tempo: Tempo,
  beats: Beats,
  style: Style,
  players: List<Player>,  // one for each role, in their order
  tune: Tune,
} where players.size == 4

pub fn Song.player(self, role: Role) -> read Player { @players[Int(role)] }

pub fn Song.bar_ticks(self) -> Int { @beats * ticks_per_beat }

pub fn Song.bar_count(self) -> Int { @tune.length / @bar_ticks() }

// The line is none if the fault is something that the whole file lacks.
pub data BadSong { line: Int?, message: Text }

// The text of each setting, with the number of the line that gave it.
type Settings { by_key: Map<Text, (Int, Text)> = Map() }

fn Settings.add(edit self, number: Int, line: Str) {
  (label, some(value)) = line.cut(':') else fail BadSong {
    line: number,
    message: "expected a setting such as \"tempo: 112\", or bars that start with |",
  }

  key = label.words().list().join(" ")
  if not is_setting(key) {
    fail BadSong { line: number, message: "there's no setting \"{key}\"" }
  }

  if @by_key.has(key) {
    fail BadSong { line: number, message: "{key} is given twice" }
  }

  @by_key[key] = (number, value.trim())
}

fn is_setting(key: Str) -> Bool {
  key is "title" | "tempo" | "beats" | "strum"
    or Role.all.any(role => key == "{role.name} pan" or key == "{role.name} player")
}

// Returns none if the song leaves the setting out. `wanted` describes a good value.
fn Settings.optional<T: Owned>(self, key: Str, wanted: Str, read: fn(Str) -> T?) -> T? {
  (number, text) = try @by_key.get(key)
  value = read(text) else fail BadSong { line: number, message: "{key} has to be {wanted}" }
  value
}

fn Settings.required<T: Owned>(self, key: Str, wanted: Str, read: fn(Str) -> T?) -> T {
  @optional(key, wanted, read)
    else fail BadSong { line: none, message: "it needs a line \"{key}:\" with {wanted}" }
}

fn Settings.player(self, role: Role) -> Player {
  Player {
    role,
    pan: @required("{role.name} pan", "notes or rising runs, such as G3 A3 C4-E5", band.parse_pan),
    speed: @required(
      "{role.name} player",
      "beginner, intermediate, advanced or 1 to 30 strokes a second",
      band.parse_speed,
    ),
  }
}

fn parse_tempo(text: Str) -> Tempo? { Tempo.of(try text.parse_digits(10)) }

fn parse_beats(text: Str) -> Beats? { Beats.of(try text.parse_digits(10)) }

pub fn parse(text: Str) -> Song {
  var settings = Settings {}, bar_lines = List<(Int, Str)>()
  for index, whole in text.trim_prefix("\u{feff}").lines() {
    line = whole.trim()
    if line.starts_with("|") {
      bar_lines.push((index + 1, line))
    } else if not line.is_empty() and not line.starts_with("#") {
      settings.add(index + 1, line)
    }
  }

  title = settings.optional("title", "text", words => copy words) else "Untitled"
  tempo = settings.required("tempo", "20 to 300 beats a minute", parse_tempo)
  beats = settings.optional("beats", "1 to 16", parse_beats) else 4
  style =
    settings.optional("strum", "calypso, reggae, waltz or held", Style.from_name) else :calypso
  players = Role.all.map(role => settings.player(role))

  var reader = BarReader(beats)
  for (number, line) in bar_lines {
    reader.read_line(line) catch BadLine { message } { fail BadSong { line: number, message } }
  }

  if reader.tune.length == 0 { fail BadSong { line: none, message: "it has no bars" } }
  Song { title, tempo, beats, style, players, tune: reader.tune }
}
