// Writes the parts out for the players: a line for each bar, with the counts on which to strike.
import printf
import ./arrange { Arrangement }
import ./band { Role }
import ./bars { as_beats }
import ./note { Note, ticks_per_beat }
import ./pitch
import ./roll
import ./song { Song }

pub fn write(song: Song, parts: Arrangement) -> Text {
  var sheet = "{printf.replace_control_chars(song.title)}\n"
  sheet.add("{song.tempo} beats a minute, {song.beats} in a bar, {song.style.name} strum\n")
  chords = List.filled_by(song.bar_count(), bar => chords_in(song, bar))
  width = chords.map(names => names.size).max() else panic("a song has a bar")
  for role in Role.all {
    sheet.add("\n{role.name.upper_ascii()}\n")
    for bar, names in chords {
      played = notes_in(song, role, parts.part(role).notes, bar)
      sheet.add("{"{bar + 1}".pad_start(4)}  {names.pad_end(width)}  {played}\n")
    }
  }

  sheet
}

fn chords_in(song: Song, bar: Int) -> Text {
  spans = song.tune.spans
  first = spans.partition_point(span => span.end <= bar * song.bar_ticks())
  after = spans.partition_point(span => span.start < (bar + 1) * song.bar_ticks())
  if first == after { "NC" } else { spans[first..after].map(span => span.chord.name).join(" ") }
}

// Notes in a row that are the same are named once, as in "E4+G4 on 1& 2&, F4+A4 on 3 (roll 2)".
fn notes_in(song: Song, role: Role, notes: [Note], bar: Int) -> Text {
  start = bar * song.bar_ticks()
  first = notes.partition_point(each => each.start < start)
  after = notes.partition_point(each => each.start < start + song.bar_ticks())
  gap = roll.roll_gap(song.tempo, song.player(role).speed)

  var phrases = List<Text>()
  if notes.get(first - 1) is some(held) and held.end > start {
    phrases.push(if roll.is_rolled(held, gap) { "keep rolling" } else { "let ring" })
  }

  for run in notes[first..after].chunks_by(each => each.grip) {
    var phrase = run[0].grip.pitches().map(pitch.name).join("+") + " on"
    for each in run {
      phrase.add(" {count(each.start - start)}")
      if roll.is_rolled(each, gap) { phrase.add(" (roll {as_beats(each.end - each.start)})") }
    }

    phrases.push(phrase)
  }

  if phrases.is_empty() { "rest" } else { phrases.join(", ") }
}

// Names a tick of a bar as it's counted aloud: "1 e and a 2". Any other is a beat and a fraction.
fn count(tick: Int) -> Text {
  beat = tick / ticks_per_beat + 1
  match as_beats(tick % ticks_per_beat)[..] {
    "0" => "{beat}"
    "1/4" => "{beat}e"
    "1/2" => "{beat}&"
    "3/4" => "{beat}a"
    fraction => "{beat}+{fraction}"
  }
}
