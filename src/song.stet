// Reads a song file, which has settings such as "tempo: 112", and bars, whose lines start with "|".
import ./band { Name, Player, Role }
import ./bars { BadLine, BarReader }
import ./note { ticks_per_beat }
import ./rhythm { Style }
import ./tune { Tune }

pub const max_tempo = 300

pub type Tempo = Int where 20 <= it <= max_tempo  // beats a minute
pub type Beats = Int where 1 <= it <= 16          // beats in a bar

pub data Song {
  title: Text,
  tempo: Tempo,  // as it was written, whatever the tempo of a recording
  beats: Beats,
  style: Style,
  players: List<Player>,  // the unnamed ones: one for each role, in their order
  named: List<Player>,    // in the order of their player lines
  tune: Tune,
} where players.size == 4

pub fn Song.player(self, role: Role) -> read Player { @players[Int(role)] }

pub fn Song.bar_ticks(self) -> Int { @beats * ticks_per_beat }

pub fn Song.bar_count(self) -> Int { @tune.length / @bar_ticks() }

// The tick on which a bar starts, and the one on which the next would. The first bar is 0.
pub fn Song.bar_bounds(self, bar: Int) -> (Int, Int) {
  start = bar * @bar_ticks()
  (start, start + @bar_ticks())
}

// The line is none if the fault is something that the whole file lacks.
pub data BadSong { line: Int?, message: Text }

// The text of each setting, with the number of the line that gave it.
type Settings {
  by_key: Map<Text, (Int, Text)> = Map(),
  named_players: Map<Text, NamedLine> = Map(),  // by the name in lower case
  named_pans: List<NamedLine> = [],
}

// A line such as "cello player Ben: beginner" or "cello pan Ben: G3 A3 C4".
data NamedLine { number: Int, role: Role, name: Name }

fn Settings.add(edit self, number: Int, line: Str) {
  (label, some(value)) = line.cut(':') else fail BadSong {
    line: number,
    message: "expected a setting such as \"tempo: 112\", or bars that start with |",
  }

  words = label.words().list()
  key = words.join(" ")
  if words is [part, "player" | "pan", _, ..] and Role.from_name(part) is some(role) {
    named = NamedLine { number, role, name: read_name(number, words[2..].join(" ")) }
    if words[1] == "player" { @add_player(named) } else { @named_pans.push(named) }
  } else if not is_setting(key) {
    fail BadSong { line: number, message: "there's no setting \"{key}\"" }
  }

  if @by_key.has(key) {
    fail BadSong { line: number, message: "{key} is given twice" }
  }

  @by_key[key] = (number, value.trim())
}

fn read_name(number: Int, text: Str) -> Name {
  Name.of(text) else fail BadSong {
    line: number,
    message: "a name has to be 1 to 20 of A-Z, a-z, digits and hyphens, and \"{text}\" isn't",
  }
}

fn Settings.add_player(edit self, line: NamedLine) {
  key = line.name.lower_ascii()
  if @named_players.get(key) is some(first) {
    fail BadSong {
      line: line.number,
      message: "there's already a player named {first.name}, on line {first.number}",
    }
  }

  @named_players[key] = line
}

fn is_setting(key: Str) -> Bool {
  key is "title" | "tempo" | "beats" | "strum"
    or Role.all.any(role => key == "{role.name} pan" or key == "{role.name} player")
}

// Returns none if the song leaves the setting out. `wanted` describes a good value.
fn Settings.optional<T: Owned>(self, key: Str, wanted: Str, read: fn(Str) -> T?) -> T? {
  (number, text) = try @by_key.get(key)
  value = read(text) else fail BadSong { line: number, message: "{key} has to be {wanted}" }
  value
}

fn Settings.required<T: Owned>(self, key: Str, wanted: Str, read: fn(Str) -> T?) -> T {
  @optional(key, wanted, read)
    else fail BadSong { line: none, message: "it needs a line \"{key}:\" with {wanted}" }
}

const good_pan = "notes or rising runs, such as G3 A3 C4-E5"
const good_speed = "beginner, intermediate, advanced or 1 to 30 strokes a second"

fn Settings.player(self, role: Role) -> Player {
  Player {
    role,
    name: none,
    pan: @required("{role.name} pan", good_pan, band.parse_pan),
    speed: @required("{role.name} player", good_speed, band.parse_speed),
  }
}

// A player with no pan line has the pan of their role's unnamed player.
fn Settings.named(self, unnamed: [Player]) -> List<Player> {
  for line in @named_pans {
    key = "{line.role.name} player {line.name}"
    if not @by_key.has(key) {
      fail BadSong { line: line.number, message: "this pan needs a line \"{key}:\"" }
    }
  }

  @named_players.values().map((NamedLine { role, name, .. }) => Player {
    role,
    name,
    pan: @optional("{role.name} pan {name}", good_pan, band.parse_pan) else unnamed[Int(role)].pan,
    speed: @required("{role.name} player {name}", good_speed, band.parse_speed),
  })
}

fn parse_tempo(text: Str) -> Tempo? { Tempo.of(try text.parse_digits(10)) }

fn parse_beats(text: Str) -> Beats? { Beats.of(try text.parse_digits(10)) }

pub fn parse(text: Str) -> Song {
  var settings = Settings {}, bar_lines = List<(Int, Str)>()
  for index, whole in text.trim_prefix("\u{feff}").lines() {
    line = whole.trim()
    if line.starts_with("|") {
      bar_lines.push((index + 1, line))
    } else if not line.is_empty() and not line.starts_with("#") {
      settings.add(index + 1, line)
    }
  }

  title = settings.optional("title", "text", words => copy words) else "Untitled"
  tempo = settings.required("tempo", "20 to 300 beats a minute", parse_tempo)
  beats = settings.optional("beats", "1 to 16", parse_beats) else 4
  style =
    settings.optional("strum", "calypso, reggae, waltz or held", Style.from_name) else :calypso
  players = Role.all.map(role => settings.player(role))
  named = settings.named(players)

  var reader = BarReader(beats)
  for (number, line) in bar_lines {
    reader.read_line(line) catch BadLine { message } { fail BadSong { line: number, message } }
  }

  if reader.tune.length == 0 { fail BadSong { line: none, message: "it has no bars" } }
  Song { title, tempo, beats, style, players, named, tune: reader.tune }
}
