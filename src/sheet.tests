import ./arrange
import ./band { Role }
import ./drawn { Harmony, Musician, backing_pans, backing_roles, backing_settings }
import ./outputs { bar_lines, printed, remarks_on, sections }
import ./rhythm { Style }
import ./samples { band_of, sample, song_text }
import ./song { Beats, Tempo }

test "counts sixteenths and triplets" {
  expect [0, 6, 12, 18, 24, 32, 40, 51].map(count).join(" ") == "1 1e 1& 1a 2 2+1/3 2+2/3 3+1/8"
}

test "the heading has the song's settings, and no control characters" {
  song = sample("| C5:3 |", ["title: A\u{1b}[2J", "tempo: 90", "beats: 3", "strum: waltz"])
  lines = printed(song).lines().map(line => copy line)
  expect lines[0].starts_with("A") and lines[0].ends_with("[2J") and not lines[0].has(0x1b)
  expect lines[1] == "90 beats a minute, 3 in a bar, waltz strum"
}

test "shows rolls, rests and notes that are held over a bar line" {
  bars = "| r:4 | [C] C5 C5 E5:2 | [F] ~ [G7] Db5:3/2 r:3/2 |"
  expect bar_lines(sample(bars, ["lead player: advanced"]), "lead") == [
    "   1  NC    rest",
    "   2  C     C5 on 1 2, E5 on 3 (roll 3)",
    "   3  F G7  keep rolling, C#5 on 2",
  ]
  expect bar_lines(sample(bars, ["lead player: beginner"]), "lead")[1..]
    == ["   2  C     C5 on 1 2, E5 on 3", "   3  F G7  let ring, C#5 on 2"]
}

test "only a roll shows its length" {
  expect bar_lines(sample(each("| C5:4 |", "| C5 r:3 |"), ["lead player: beginner"]), "lead")
    == ["   1  NC  C5 on 1"]
}

test "each part says to roll only if its own player can" {
  slow = each(Role.all)
  song = sample("| [C] C5:4 | ~:4 |", ["strum: held", "{slow.name} player: beginner"])
  parts = sections(song)
  for role in Role.all {
    expect parts[1 + Int(role)].contains("roll") == (role != slow)
  }
}

test "chords are printed as the song spells them, and notes as a pan labels them" {
  // A setting applies to the whole song, even from between two lines of bars.
  bars = """
    | [Bbmaj] A#4:1/3 C5:1/3 D5:1/3 F5:2 [F+] Db5:2 ||
    tempo: 90
    | [EbM7] D#5:1/8 D5:7/8 [Fsus] C5:2 [Gmin7] Bb4:2
    """
  text = song_text(bars, ["beats: 5", "strum: held", "cello pan: B2-G4"])
  expect printed(song.parse(text.replace("tempo: 120", "# Five in a bar, with no title."))) == """
    Untitled
    90 beats a minute, 5 in a bar, held strum

    LEAD
       1  Bbmaj F+         Bb4 on 1, C5 on 1+1/3, D5 on 1+2/3, F5 on 2 (roll 2), C#5 on 4 (roll 2)
       2  EbM7 Fsus Gmin7  Eb5 on 1, D5 on 1+1/8, C5 on 2 (roll 2), Bb4 on 4 (roll 2)

    SECOND
       1  Bbmaj F+         D4+F4 on 1 (roll 3), C#4+F4 on 4 (roll 2)
       2  EbM7 Fsus Gmin7  D4+G4 on 1, C4+F4 on 2 (roll 2), D4+G4 on 4 (roll 2)

    CELLO
       1  Bbmaj F+         F3+Bb3 on 1 (roll 3), F3+A3 on 4 (roll 2)
       2  EbM7 Fsus Gmin7  Eb3+Bb3 on 1, F3+Bb3 on 2 (roll 2) 4 (roll 2)

    BASS
       1  Bbmaj F+         Bb2 on 1 (roll 3), F2 on 4 (roll 2)
       2  EbM7 Fsus Gmin7  Eb2 on 1, F2 on 2 (roll 2), G2 on 4 (roll 2)

    """
}

test "a page has the title, one part as it's printed, and its notes from low to high" {
  song = sample("| [C] E5 C5 [G7] D5 C5 | [C] C5:4 |", ["title: A\u{1b}[2J", "bass pan: C#2"])
  texts = sections(song)
  notes = ["C5 D5 E5", "C4 D4 G4", "E3 F3 B3 C4", "none"]
  expect pages(song, arrange.arrange(song)) == Role.all.map(role => Page {
    file_name: "{role.name}.txt",
    text: "{texts[0]}\n\n{texts[1 + Int(role)]}\n\nNotes: {notes[Int(role)]}\n",
  })
}

// These show an [NC] that stops a chord partway through a bar.

test "beginners who let a chord ring are told when to stop it" {
  settings = band_of("beginner") + ["title: Stop", "strum: held", "cello pan: B2-G4"]
  expect printed(sample("| [C] C5 [NC] r:3 |", settings)) == """
    Stop
    120 beats a minute, 4 in a bar, held strum

    LEAD
       1  C NC  C5 on 1

    SECOND
       1  C NC  C4+G4 on 1, stop on 2

    CELLO
       1  C NC  E3+G3 on 1, stop on 2

    BASS
       1  C NC  C2 on 1, stop on 2

    """
}

test "the band stops and comes in again, while the leads play on" {
  bars = "| r:3 [C] G4 | E5 [NC] D5 [C] C5:2 | ~:3/2 [NC] r:1/2 D5 E5 | [G7] D5:4 "
    + "| [NC] B4:2 [C] C5:2 |"
  settings = band_of("intermediate") + [
    "title: Breaks",
    "tempo: 100",
    "strum: held",
    "cello pan: B2-G4",
    "lead player Ana: beginner",
    "cello player Ben: beginner",
  ]
  expect printed(sample(bars, settings)) == """
    Breaks
    100 beats a minute, 4 in a bar, held strum

    LEAD
       1  C       G4 on 4
       2  C NC C  E5 on 1, D5 on 2, C5 on 3 (roll 7/2)
       3  C NC    keep rolling, D5 on 3, E5 on 4
       4  G7      D5 on 1 (roll 4)
       5  C       B4 on 1 (roll 2), C5 on 3 (roll 2)

    LEAD Ana
       1  C       G4 on 4
       2  C NC C  E5 on 1, D5 on 2, C5 on 3
       3  C NC    let ring, D5 on 3, E5 on 4
       4  G7      D5 on 1
       5  C       B4 on 1, C5 on 3

    SECOND
       1  C       C4+E4 on 4
       2  C NC C  C4+E4 on 1, stop on 2, C4+E4 on 3 (roll 2)
       3  C NC    C4+E4 on 1, stop on 2&
       4  G7      B3+F4 on 1 (roll 4)
       5  C       C4+E4 on 3 (roll 2)

    CELLO
       1  C       E3+G3 on 4
       2  C NC C  E3+G3 on 1, stop on 2, E3+G3 on 3 (roll 2)
       3  C NC    E3+G3 on 1, stop on 2&
       4  G7      D3+G3 on 1 (roll 4)
       5  C       E3+G3 on 3 (roll 2)

    CELLO Ben
       1  C       E3+G3 on 4
       2  C NC C  E3+G3 on 1, stop on 2, E3+G3 on 3
       3  C NC    E3+G3 on 1, stop on 2&
       4  G7      D3+G3 on 1
       5  C       E3+G3 on 3

    BASS
       1  C       C2 on 4
       2  C NC C  C2 on 1, stop on 2, C2 on 3 (roll 2)
       3  C NC    C2 on 1, stop on 2&
       4  G7      G2 on 1 (roll 4)
       5  C       C2 on 3 (roll 2)

    """
}

test "a player whose strum has already ended isn't told to stop" {
  bars = "| [C] C5:2 [NC] D5 E5 | [F] F5 [NC] r [G7] G5:2 | [C] C5:4 |"
  song = sample(bars, ["title: Reggae Break", "tempo: 80", "strum: reggae", "cello pan: B2-G4"])
  expect printed(song) == """
    Reggae Break
    80 beats a minute, 4 in a bar, reggae strum

    LEAD
       1  C NC     C5 on 1 (roll 2), D5 on 3, E5 on 4
       2  F NC G7  F5 on 1, G5 on 3 (roll 2)
       3  C        C5 on 1 (roll 4)

    SECOND
       1  C NC     C4+G4 on 2
       2  F NC G7  C4+A4 on 1, stop on 2, D4+G4 on 4
       3  C        C4+G4 on 1 (roll 4)

    CELLO
       1  C NC     E3+C4 on 1& 2&, stop on 3
       2  F NC G7  F3+C4 on 1&, stop on 2, F3+B3 on 3& 4&
       3  C        E3+C4 on 1 (roll 4)

    BASS
       1  C NC     C2 on 1 1a, G2 on 2&, stop on 3
       2  F NC G7  F2 on 1 1a, stop on 2, G2 on 3, B2 on 4, D2 on 4&
       3  C        C2 on 1 (roll 4)

    """
}

test "a roll is stopped too, and each stop in a bar is shown" {
  song = sample("| [C] r:2 [NC] r:1/2 [C] r:5/6 [NC] r:2/3 |", ["strum: held"])
  expect bar_lines(song, "bass")
    == ["   1  C NC C NC  C2 on 1 (roll 2), stop on 3, C2 on 3&, stop on 4+1/3"]
}

test "a note that's held over a bar line is stopped in the bar where it ends" {
  settings: List<Text> = ["tempo: 126", "strum: held", "bass player Al: beginner"]
  expect bar_lines(sample("| r:7/2 [C] r:1/2 | r [NC] r:3 | r:4 |", settings), "bass-Al")
    == ["   1  C     C2 on 4&", "   2  C NC  let ring, stop on 2", "   3  NC    rest"]
  rolled = sample("| r:15/4 [C] r:1/4 | r:2 [NC] r:2 | r:4 |", ["strum: held", "bass player: 5"])
  expect bar_lines(rolled, "bass")[1] == "   2  C NC  keep rolling, stop on 3"
}

test "a beginner whose stroke is tied over the bar line is stopped with the others" {
  song = sample("| r:7/2 [C] C5:1/2 | ~ [NC] r:3 | [F] F5:4 |", [
    "title: Pushed Stop",
    "tempo: 126",
    "strum: held",
    "cello pan: B2-G4",
    "bass player: beginner",
  ])
  expect printed(song) == """
    Pushed Stop
    126 beats a minute, 4 in a bar, held strum

    LEAD
       1  C     C5 on 4&
       2  C NC  let ring
       3  F     F5 on 1 (roll 4)

    SECOND
       1  C     C4+G4 on 4&
       2  C NC  C4+G4 on 1, stop on 2
       3  F     C4+A4 on 1 (roll 4)

    CELLO
       1  C     E3+C4 on 4&
       2  C NC  E3+C4 on 1, stop on 2
       3  F     F3+C4 on 1 (roll 4)

    BASS
       1  C     C2 on 4&
       2  C NC  let ring, stop on 2
       3  F     F2 on 1

    """
  expect remarks_on(song) == ["bass: thinned by 1 stroke to suit the player"]
}

// The rest of this file writes songs as a leader would, and reads the parts as a player would.

table Sound | word: Str | printed: Str? {
  c         | "C5"      | "C5"
  d_flat    | "Db5"     | "C#5"
  a_sharp   | "A#4"     | "Bb4"
  rest      | "r"       | none
  tie       | "~"       | none
}

type Ticks = Int where 1 <= it <= 100
data Stretch { sound: Sound, ticks: Ticks, harmony: Harmony }

// The bars of a song, and what they mean: the melody's notes, and the chord at each tick.
data Draft { bars: Text = "", melody: List<(Int, Int, Text)> = [], harmony_at: List<Harmony> = [] }

fn Draft.add(edit self, stretch: Stretch, bar_ticks: Int) {
  start = @harmony_at.size
  end = start + stretch.ticks
  if stretch.sound.printed is some(name) { @melody.push((start, end, name)) }
  if stretch.sound == :tie and edit @melody.last() is some(last) and last.1 == start {
    last.1 = end
  }

  @harmony_at.grow_to(end, stretch.harmony)

  var at = start
  while at < end {
    if at % bar_ticks == 0 { @bars.add("\n|") }
    ticks = min(end - at, bar_ticks - at % bar_ticks)
    word = if at == start { "[{stretch.harmony.label}] {stretch.sound.word}" } else { "~" }
    @bars.add(" {word}:{ticks}/24")
    at += ticks
  }
}

fn draft_of(stretches: [Stretch], bar_ticks: Int) -> Draft {
  var draft = Draft {}
  for stretch in stretches { draft.add(stretch, bar_ticks) }
  while draft.harmony_at.size % bar_ticks != 0 {
    ticks = min(100, bar_ticks - draft.harmony_at.size % bar_ticks)
    draft.add(Stretch { sound: :tie, ticks, harmony: stretches[0].harmony }, bar_ticks)
  }

  draft
}

// One count of a printed part. `roll` is how many ticks it says to roll for.
data Told { at: Int, names: Text, roll: Int? = none }

// `stops` has the ticks on which it says to stop. `chords` and `held` have an item for each bar.
data Reading {
  told: List<Told> = [],
  stops: List<Int> = [],
  chords: List<Text> = [],
  held: List<Text> = [],
}

fn ticks_in(beats: Str) -> Int {
  (above, below) = beats.cut('/')
  (some(numerator), some(denominator)) =
    (above.to_int(), (below else "1").to_int()) else panic("{beats} isn't a number of beats")
  24 * numerator / denominator
}

fn tick_of(counted: Str) -> Int {
  plain = counted.replace("e", "+1/4").replace("&", "+1/2").replace("a", "+3/4")
  (beat, fraction) = plain.cut('+')
  ticks_in(beat) - 24 + ticks_in(fraction else "0")
}

// `position` is how many parts are printed before this one.
fn read_part(sheet: Str, position: Int, heading: Str, bar_ticks: Int) -> Reading {
  lines = sheet.split_text("\n\n").list()[1 + position].lines()
  expect lines[0] == heading
  var reading = Reading {}, latest = -1
  for bar, line in lines[1..] {
    [number, chords, phrases] = line.split_text("  ").filter(each => not each.is_blank())
      else panic("{line} doesn't have three columns")
    expect number.trim() == "{bar + 1}"
    reading.chords.push(chords.trim())
    reading.held.push("")
    for phrase in phrases.trim().split_text(", ") {
      if phrase is "keep rolling" | "let ring" { reading.held[bar] = phrase }
      (names, some(counts)) = phrase.cut_text(" on ") else continue
      for word in counts.replace(" (roll ", "(").words() {
        (counted, length) = word.trim_suffix(")").cut('(')
        at = bar * bar_ticks + tick_of(counted)
        expect at > latest
        latest = at
        if names == "stop" {
          reading.stops.push(at)
        } else {
          reading.told.push(Told { at, names, roll: length.map(ticks_in) })
        }
      }
    }
  }

  reading
}

test "the lead is told to play the melody as it was written, under its chords" (
  stretches: [Stretch; 8],
  beats: Beats,
  speed: Speed,
) {
  draft = draft_of(stretches, 24 * beats)
  song = sample(draft.bars, ["beats: {beats}", "lead player: {speed}"])
  reading = read_part(printed(song), 0, "LEAD", 24 * beats)
  expect reading.told == draft.melody.map(((at, end, names)) => Told {
    at,
    names,
    roll: if end - at >= 48 and speed >= 5 { end - at } else { none },
  })

  expect reading.chords.size * 24 * beats == draft.harmony_at.size
  for bar, harmonies in draft.harmony_at.chunks(24 * beats).list() {
    labels = harmonies.chunks_by(each => each).map(run => run[0].label).join(" ")
    expect reading.chords[bar] == labels.trim_prefix("NC ")
    expect reading.held[bar]
      == match draft.melody.first_where(each => each.0 < 24 * beats * bar < each.1) {
        some((at, end, _)) => if end - at >= 48 and speed >= 5 {
          "keep rolling"
        } else {
          "let ring"
        }
        none => ""
      }
  }
}

test "the others are told what their recordings play, which fits the chords, pans and players" (
  stretches: [Stretch; 6],
  musicians: [Musician; 3],
  beats: Beats,
  tempo: Tempo,
  style: Style,
) {
  pans = backing_pans(musicians)
  settings =
    backing_settings(musicians) + ["beats: {beats}", "tempo: {tempo}", "strum: {style.name}"]
  draft = draft_of(stretches, 24 * beats)
  song = sample(draft.bars, settings)
  parts = arrange.arrange(song)
  sheet = write(song, parts)
  for at, role in backing_roles {
    told = read_part(sheet, Int(role), role.name.upper_ascii(), 24 * beats).told
    expect told == as_played(parts.part(role).strokes)
    for index, each in told {
      expect each.names.split('+').count() <= 2
      for name in each.names.split('+') {
        expect pans[at].words().has(name)
        expect draft.harmony_at[each.at..each.at + (each.roll else 1)].all(
          harmony => harmony.letters.words().has(name[..name.size - 1])
        )
      }

      if index > 0 {
        expect (each.at - told[index - 1].at) * 60 * musicians[at].speed >= 24 * tempo
      }
    }
  }
}

test "everyone but a lead is told to stop just where [NC] ends their note partway through a bar" (
  stretches: [(Stretch, Bool); 8],
  speeds: [Speed; 4],
  beats: Beats,
  tempo: Tempo,
  style: Style,
) {
  var settings: List<Text> = ["beats: {beats}", "tempo: {tempo}", "strum: {style.name}"]
  for at, role in Role.all { settings.push("{role.name} player P{at}: {speeds[at]}") }

  // About half of the song has no chord.
  broken = stretches.map(((stretch, is_break)) => Stretch {
    ..stretch,
    harmony: if is_break { :silence } else { stretch.harmony },
  })

  draft = draft_of(broken, 24 * beats)
  song = sample(draft.bars, settings)
  parts = arrange.arrange(song)
  sheet = write(song, parts)
  for position, part in parts.in_printed_order() {
    var cut_off = part.strokes
      .map(stroke => stroke.end)
      .filter(end => end % (24 * beats) != 0 and draft.harmony_at[end] == :silence)
    cut_off.dedup()
    reading = read_part(sheet, position, part.player.label(" ").upper_ascii(), 24 * beats)
    expect reading.stops == if part.player.role == :lead { [] } else { cut_off }
    expect reading.told == as_played(part.strokes)
  }
}

// What someone who listened to these strokes would write down.
fn as_played(strokes: [roll.Stroke]) -> List<Told> {
  var told = List<Told>()
  for stroke in strokes {
    if stroke.is_repeat and edit told.last() is some(last) {
      last.roll = stroke.end - last.at
    } else {
      (low, high) = (pitch.name(stroke.grip.low), pitch.name(stroke.grip.high))
      told.push(Told { at: stroke.at, names: if low == high { low } else { "{low}+{high}" } })
    }
  }

  told
}
