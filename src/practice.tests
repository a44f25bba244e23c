import ./arrange
import ./band { Role }
import ./drawn { Musician, pan_with_gaps }
import ./rhythm { Style }
import ./samples { sample }
import ./song { Song }

test "a beginner's cello keeps its four strokes a bar, where a slow song would have six" {
  bars = "| [G] G4:4 | G4:4 |"
  written_slow = arrange.arrange(sample(bars, ["tempo: 80", "cello player: beginner"]))
  expect written_slow.cello.strokes.map(stroke => stroke.at) == [0, 18, 36, 48, 66, 84, 96]
  parts = arrange.arrange(sample(bars, ["tempo: 132", "cello player: beginner"]))
  expect at_tempo(parts, 80).cello.strokes.map(stroke => stroke.at) == [0, 18, 48, 66, 96]
}

test "a roll keeps its twelve strokes a second, and a beginner still doesn't roll" {
  parts = arrange.arrange(sample("| [C] C5:4 |", ["lead player Ana: 12", "bass player Ben: 4"]))
  (tempo, seconds) = each((30, 8), (60, 4), (120, 2), (240, 1))
  played = at_tempo(parts, tempo)
  expect played.part(each(Role.all)).strokes.size == 12 * seconds
  expect played.named.map(part => part.strokes.size) == [12 * seconds, 1]
}

test "a tempo is refused once it's too fast for an accompanying or named player" {
  // Each of these has strokes a beat apart, and no closer.
  (line, who) = each(
    ("second player: 2", "second"),
    ("cello player: 2", "cello"),
    ("bass player: 2", "bass"),
    ("lead player Ana: 2", "lead Ana"),
    ("bass player Ben: 2", "bass Ben"),
  )
  settings: List<Text> = ["tempo: 60", "strum: held", line]
  parts = arrange.arrange(sample("| [C] C5 [G] D5 [C] E5:2 |", settings))
  _ = at_tempo(parts, 120)
  _ = at_tempo(parts, 121) catch TooFast { player, limit } {
    expect player.label(" ") == who and limit == 120
    return
  }

  panic("121 wasn't refused")
}

test "of players with the same limit, an unnamed one is named, or else the first in the song" {
  (lines, who) = each(
    (["lead player Ana: 2", "bass player: 2"], "bass"),
    (["bass player Ben: 2", "lead player Ana: 2"], "bass Ben"),
  )
  settings: List<Text> = ["tempo: 60", "strum: held", lines[0], lines[1]]
  parts = arrange.arrange(sample("| [C] C5 [G] D5 [C] E5:2 |", settings))
  _ = at_tempo(parts, 121) catch TooFast { player, .. } {
    expect player.label(" ") == who
    return
  }

  panic("121 wasn't refused")
}

test "the unnamed lead's melody is played at any tempo" {
  parts = arrange.arrange(sample("| C5:1/4 D5:1/4 E5:7/2 |", ["tempo: 20", "lead player: 2"]))
  expect at_tempo(parts, 300).lead.strokes.map(stroke => stroke.at) == [0, 6, 12]
}

// There's an unnamed player and then a named one for each role.
data Class { tempo: Tempo, style: Style, musicians: [(Musician, Musician); 4] }

fn Class.song(self) -> Song {
  var settings: List<Text> = ["tempo: {@tempo}", "strum: {@style.name}"]
  for at, (unnamed, named) in @musicians {
    role = Role.all[at].name
    settings.push("{role} player: {unnamed.speed}")
    settings.push("{role} player P{at}: {named.speed}")
    settings.push("{role} pan P{at}: {pan_with_gaps(60 - 8 * at, named.missing)}")
  }

  sample("| [C] E5:1/4 G5:3/4 C5:5/2 [G7] D5:1/2 | B4:1/3 D5:2/3 [F] F5:3 | [C] C5:4 |", settings)
}

// Somebody other than the unnamed lead would have to strike faster than they can.
fn is_hurried(parts: Arrangement, tempo: Int) -> Bool {
  for part in [parts.second, parts.cello, parts.bass] + parts.named {
    for at in 1..part.notes.size {
      seconds = F64(part.notes[at].start - part.notes[at - 1].start) / 24.0 * 60.0 / F64(tempo)
      if seconds * F64(part.player.speed) < 0.999999 { return true }
    }
  }

  false
}

test "at the song's own tempo, nothing changes" (class: Class) {
  parts = arrange.arrange(class.song())
  expect at_tempo(parts, class.tempo) == parts
}

test "the notes stay, and the same ones are rolled as a song at that tempo would roll them" (
  class: Class,
  tempo: Tempo,
) {
  parts = arrange.arrange(class.song())
  if is_hurried(parts, tempo) {
    expect at_tempo(parts, tempo) fails TooFast { .. }
    return
  }

  played = at_tempo(parts, tempo).in_printed_order()
  expect played.size == 8
  for at, part in parts.in_printed_order() {
    expect Part { ..played[at], strokes: part.strokes } == part
    speed = part.player.speed
    gap = (24 * tempo).ceil_div(60 * min(speed, 12))
    var expected = List<Int>()
    for each in part.notes {
      is_rolled = part.strokes.any(stroke => stroke.is_repeat and stroke.end == each.end)
      count = if is_rolled { (each.end - each.start) / gap } else { 1 }
      expected += List.filled_by(count, index => each.start + index * gap)
    }

    expect played[at].strokes.map(stroke => stroke.at) == expected
  }
}
