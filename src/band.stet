// The players and their pans.
import ./pitch { Pitch }

pub type Role = lead | second | cello | bass

// The most strokes that a player can make in a second. Two notes struck together are one stroke.
pub type Speed = Int where 1 <= it <= 30

// A name goes into the names of its player's files.
pub type Name = Text
  where 1 <= it.size <= 20 and it.bytes.all(byte => byte is 'A'..='Z' | 'a'..='z' | '0'..='9' | '-')

// Each role has one player with no name, and any number who have one.
pub data Player { role: Role, name: Name?, pan: List<Pitch>, speed: Speed }

// The role and any name, with `joint` between them, as in "cello" or "cello-Ben".
pub fn Player.label(self, joint: Str) -> Text {
  if @name is some(name) { "{@role.name}{joint}{name}" } else { @role.name }
}

table Level    | speed: Speed {
  beginner     | 4
  intermediate | 7
  advanced     | 12
}

// Reads a level such as "beginner", or a number of strokes a second.
pub fn parse_speed(text: Str) -> Speed? {
  if Level.from_name(text) is some(level) { return level.speed }
  Speed.of(try text.parse_digits(10))
}

// Reads notes and runs of semitones, such as "G3 A3 C4-E5". Returns them from low to high.
pub fn parse_pan(text: Str) -> List<Pitch>? {
  var pan = List<Pitch>()
  for word in text.words() {
    (first, last) = word.cut('-')
    low = try pitch.parse(first)
    high = try pitch.parse(last else first)
    if low > high { return none }
    for each in low..=high { pan.push_unique(each) }
  }

  if pan.is_empty() { none } else { pan.sorted() }
}

expect parse_speed("beginner") == 4 and parse_speed("9") == 9
expect parse_pan("G4 C4-D4 Db4") == [60, 61, 62, 67]

test "other words aren't speeds or pans" {
  expect parse_speed(each("", "0", "31", "fast")) is none
  expect parse_pan(each("", "C", "C5-C4", "C4-", "C4-D4-E4")) is none
}
