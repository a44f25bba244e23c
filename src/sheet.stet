// Writes the parts out for the players: a line for each bar, with the counts on which to strike.
import printf
import ./arrangement { Arrangement, Part }
import ./band { Player, Role, Speed }
import ./bars { as_beats }
import ./note { Grip, Note, count_before, in_order, ticks_per_beat }
import ./pitch
import ./roll
import ./song { Song }

pub fn write(song: Song, parts: Arrangement) -> Text {
  proved require every part in parts.in_printed_order() { in_order(part.notes) }

  chords = chord_column(song)
  var sheet = title_lines(song)
  for part in parts.in_printed_order() { sheet.add("\n{part_lines(song, part, chords)}") }
  sheet
}

// What one player is handed.
pub data Page { file_name: Text, text: Text }

pub fn pages(song: Song, parts: Arrangement) -> List<Page> {
  proved require every part in parts.in_printed_order() { in_order(part.notes) }

  chords = chord_column(song)
  parts.in_printed_order().map(part => Page {
    file_name: "{part.player.label("-")}.txt",
    text: "{title_lines(song)}\n{part_lines(song, part, chords)}\n{notes_line(part)}",
  })
}

fn title_lines(song: Song) -> Text {
  "{printf.replace_control_chars(song.title)}\n"
    + "{song.tempo} beats a minute, {song.beats} in a bar, {song.style.name} strum\n"
}

// The player's heading, and then their bars.
fn part_lines(song: Song, part: Part, chords: [Text]) -> Text {
  proved require in_order(part.notes)

  role = part.player.role.name.upper_ascii()
  var lines = if part.player.name is some(name) { "{role} {name}\n" } else { "{role}\n" }
  for bar, names in chords {
    played = line_for(song, part, bar).words(song.bar_ticks())
    lines.add("{"{bar + 1}".pad_start(4)}  {names}  {played}\n")
  }

  lines
}

// The notes to mark on the player's pan.
fn notes_line(part: Part) -> Text {
  names = note.pitches_in(part.notes).map(pitch.name)
  if names.is_empty() { "Notes: none\n" } else { "Notes: {names.join(" ")}\n" }
}

// The names of each bar's chords, all padded to one width.
fn chord_column(song: Song) -> List<Text> {
  chords = List.filled_by(song.bar_count(), bar => chords_in(song, bar))
  width = chords.map(names => names.size).max() else panic("a song has a bar")
  chords.map(names => names.pad_end(width))
}

fn chords_in(song: Song, bar: Int) -> Text {
  spans = song.tune.spans
  (start, end) = song.bar_bounds(bar)
  first = spans.partition_point(span => span.end <= start)
  after = spans.partition_point(span => span.start < end)
  if first == after { return "NC" }
  spans[first..after]
    .map(span => if is_stop(song, bar, span.end) {
      "{span.chord.name} NC"
    } else {
      span.chord.name
    })
    .join(" ")
}

// The tick is partway through the bar. There's a chord just before it, and none on it.
spec fn falls_silent(song: Song, bar: Int, tick: Int) -> Bool {
  bar * song.beats * 24 < tick < (bar + 1) * song.beats * 24
    and any span in song.tune.spans { span.start < tick <= span.end }
    and every span in song.tune.spans { not (span.start <= tick < span.end) }
}

// Whether [NC] stops a chord on this tick, partway through this bar.
fn is_stop(song: Song, bar: Int, tick: Int) -> Bool {
  claim result == falls_silent(song, bar, tick)

  spans = song.tune.spans
  (start, end) = song.bar_bounds(bar)
  next = spans.partition_point(span => span.start < tick)
  start < tick < end and spans.get(next - 1)?.end == tick and spans.get(next)?.start != tick
}

// A note as its player is told to play it in one bar, and whether they're told to stop it there.
data Cue { note: Note, is_rolled: Bool, is_stopped: Bool }

// What a player is told in one bar. `held` is the note that's still going from an earlier one.
data Line { held: Cue?, cues: List<Cue> }

// The cue is a note of the part, and says to roll just if this player's recording does.
spec fn is_true_to(cue: Cue, notes: [Note], speed: Speed) -> Bool {
  notes.has(cue.note) and cue.is_rolled == roll.calls_for_roll(cue.note, speed)
}

// The line has just the notes that start from `start` up to `end`, and any that's held into it.
spec fn shows(line: Line, notes: [Note], start: Int, end: Int, speed: Speed) -> Bool {
  every cue in line.cues {
    is_true_to(cue, notes, speed) and start <= cue.note.start < end
  }
    and every at in 1..line.cues.size { line.cues[at - 1].note.end <= line.cues[at].note.start }
    and every each in notes {
      if start <= each.start < end {
        any cue in line.cues { cue.note == each }
      }
    }
    and match line.held {
      some(cue) => is_true_to(cue, notes, speed) and cue.note.start < start < cue.note.end
      none => every each in notes { not (each.start < start < each.end) }
    }
}

// Anyone but a lead is told to stop just the notes that last right up to a stop in this bar.
spec fn shows_stops(line: Line, song: Song, bar: Int, role: Role) -> Bool {
  every cue: Cue {
    if line.held == cue or line.cues.has(cue) {
      cue.is_stopped == (role != :lead and falls_silent(song, bar, cue.note.end))
    }
  }
}

fn line_for(song: Song, part: Part, bar: Int) -> Line {
  proved require in_order(part.notes)
  claim shows(
    result,
    part.notes,
    bar * song.beats * 24,
    (bar + 1) * song.beats * 24,
    part.player.speed,
  )
  claim shows_stops(result, song, bar, part.player.role)

  notes = part.notes
  (start, end) = song.bar_bounds(bar)
  first = count_before(notes, start)
  after = count_before(notes, end)
  cues = notes[first..after].map(each => cue_for(song, part.player, bar, each))
  if notes.get(first - 1) is some(last) and last.end > start {
    return Line { held: cue_for(song, part.player, bar, last), cues }
  }

  Line { held: none, cues }
}

fn cue_for(song: Song, player: Player, bar: Int, played: Note) -> Cue {
  Cue {
    note: played,
    is_rolled: roll.is_rolled(played, roll.roll_gap(song.tempo, player.speed)),
    is_stopped: player.role != :lead and is_stop(song, bar, played.end),
  }
}

// Notes in a row that are the same are named once, as in "E4+G4 on 1& 2&, F4+A4 on 3 (roll 2)", and
// again after a stop.
fn Line.words(self, bar_ticks: Int) -> Text {
  var words = "", named: Grip? = none
  if @held is some(cue) {
    words.add(if cue.is_rolled { "keep rolling" } else { "let ring" })
    words.add(cue.stop_words(bar_ticks))
  }

  for cue in @cues {
    if named != cue.note.grip {
      if not words.is_empty() { words.add(", ") }
      words.add("{cue.note.grip.pitches().map(pitch.name).join("+")} on")
    }

    words.add(" {count(cue.note.start % bar_ticks)}")
    if cue.is_rolled {
      words.add(" (roll {as_beats(cue.note.end - cue.note.start)})")
    }

    words.add(cue.stop_words(bar_ticks))
    named = if cue.is_stopped { none } else { cue.note.grip }
  }

  if words.is_empty() { "rest" } else { words }
}

fn Cue.stop_words(self, bar_ticks: Int) -> Text {
  if @is_stopped { ", stop on {count(@note.end % bar_ticks)}" } else { "" }
}

// Names a tick of a bar as it's counted aloud: "1 e and a 2". Any other is a beat and a fraction.
fn count(tick: Int) -> Text {
  beat = tick / ticks_per_beat + 1
  match as_beats(tick % ticks_per_beat)[..] {
    "0" => "{beat}"
    "1/4" => "{beat}e"
    "1/2" => "{beat}&"
    "3/4" => "{beat}a"
    fraction => "{beat}+{fraction}"
  }
}
