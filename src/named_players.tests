// What named players are given, from the song's text to their printed parts.
import ./arrange
import ./arrangement { Part }
import ./band { Role, Speed }
import ./drawn { Harmony }
import ./outputs { printed, recording, remarks_on }
import ./pitch
import ./rhythm { Style }
import ./samples { band_of, sample }
import ./sheet
import ./song { Song, Tempo }

test "each named player is thinned and rolled for their own speed" {
  song = sample("| [C] E5 G5 [G7] F5 D5 | [C] C5:4 |", [
    "title: Mixed Class",
    "tempo: 126",
    "strum: calypso",
    "cello pan: C3-G4",
    "second player: beginner",
    "cello player Zoe: 2",
    "second player Mary-Ann: advanced",
    "cello player Ben: beginner",
    "cello player Sam2: advanced",
  ])
  expect printed(song) == """
    Mixed Class
    126 beats a minute, 4 in a bar, calypso strum

    LEAD
       1  C G7  E5 on 1, G5 on 2, F5 on 3, D5 on 4
       2  C     C5 on 1 (roll 4)

    SECOND
       1  C G7  C4+E4 on 1& 2&, B3+F4 on 3&
       2  C     C4+E4 on 1

    SECOND Mary-Ann
       1  C G7  C4+E4 on 1& 1a 2& 2a, B3+F4 on 3& 3a 4& 4a
       2  C     C4+E4 on 1 (roll 4)

    CELLO
       1  C G7  E3+G3 on 1 1a 2&, D3+G3 on 3 3a 4&
       2  C     E3+G3 on 1 (roll 4)

    CELLO Zoe
       1  C G7  E3+G3 on 1, D3+G3 on 3
       2  C     E3+G3 on 1

    CELLO Ben
       1  C G7  E3+G3 on 1 1a, D3+G3 on 3 3a
       2  C     E3+G3 on 1

    CELLO Sam2
       1  C G7  E3+G3 on 1 1a 2&, D3+G3 on 3 3a 4&
       2  C     E3+G3 on 1 (roll 4)

    BASS
       1  C G7  C2 on 1, G2 on 2 3, B2 on 3a, D2 on 4&
       2  C     C2 on 1 (roll 4)

    """
  expect remarks_on(song) == [
    "second: thinned by 5 strokes to suit the player",
    "cello Zoe: thinned by 4 strokes to suit the player",
    "cello Ben: thinned by 2 strokes to suit the player",
  ]
}

test "a named lead leaves out what their pan lacks, and the rest is thinned" {
  bars = "| [C] E5:3/4 E5:1/4 G5:1/2 E5:1/4 D5:1/4 C5:1/4 D5:1/4 E5:1/4 F5:1/4 G5 "
    + "| [G7] F#5:1/4 G5:1/4 F5:1/2 D5:1/4 F5:3/4 B4:2 | [C] C5:4 |"
  song = sample(bars, [
    "title: Quick Tune",
    "strum: held",
    "cello pan: C3-G4",
    "lead player Ana: beginner",
    "lead player Raj: beginner",
    "lead pan Raj: C5 D5 E5 F5 G5 A5",
  ])
  expect printed(song) == """
    Quick Tune
    120 beats a minute, 4 in a bar, held strum

    LEAD
       1  C   E5 on 1 1a, G5 on 2, E5 on 2&, D5 on 2a, C5 on 3, D5 on 3e, E5 on 3&, F5 on 3a, G5 on 4
       2  G7  F#5 on 1, G5 on 1e, F5 on 1&, D5 on 2, F5 on 2e, B4 on 3 (roll 2)
       3  C   C5 on 1 (roll 4)

    LEAD Ana
       1  C   E5 on 1, G5 on 2, E5 on 2&, C5 on 3, E5 on 3&, G5 on 4
       2  G7  F#5 on 1, F5 on 1& 2e, B4 on 3
       3  C   C5 on 1

    LEAD Raj
       1  C   E5 on 1, G5 on 2, E5 on 2&, C5 on 3, E5 on 3&, G5 on 4
       2  G7  F5 on 1& 2e
       3  C   C5 on 1

    SECOND
       1  C   C4+E4 on 1 (roll 4)
       2  G7  B3+F4 on 1 (roll 4)
       3  C   C4+E4 on 1 (roll 4)

    CELLO
       1  C   E3+G3 on 1 (roll 4)
       2  G7  D3+G3 on 1 (roll 4)
       3  C   E3+G3 on 1 (roll 4)

    BASS
       1  C   C2 on 1 (roll 4)
       2  G7  G2 on 1 (roll 4)
       3  C   C2 on 1 (roll 4)

    """
  expect remarks_on(song) == [
    "lead Ana: thinned by 6 strokes to suit the player",
    "lead Raj: thinned by 6 strokes to suit the player",
    "lead Raj: leaves out B4, F#5, as the pan lacks the notes",
  ]
}

test "a named player's notes move onto their own pan" {
  song = sample("| [C] E5:4 | [F] F5:4 | [G7] D5:4 | [Eb/F] Eb5:2 [Abm/D] Eb5:2 | [C] C5:4 |", [
    "title: Small Pans",
    "tempo: 100",
    "strum: held",
    "cello pan: C3-G4",
    "second pan Kit: C4 D4 F4 F#4 G4 A4",
    "second player Kit: intermediate",
    "cello player Ben: beginner",
    "cello pan Ben: G3 A3 C4 D4 E4",
    "cello player Eve: advanced",
    "cello pan Eve: C3 F3 E4 C5",
  ])
  expect printed(song) == """
    Small Pans
    100 beats a minute, 4 in a bar, held strum

    LEAD
       1  C           E5 on 1 (roll 4)
       2  F           F5 on 1 (roll 4)
       3  G7          D5 on 1 (roll 4)
       4  Eb/F Abm/D  Eb5 on 1 (roll 2) 3 (roll 2)
       5  C           C5 on 1 (roll 4)

    SECOND
       1  C           C4+G4 on 1 (roll 4)
       2  F           C4+A4 on 1 (roll 4)
       3  G7          D4+G4 on 1 (roll 4)
       4  Eb/F Abm/D  Eb4+G4 on 1 (roll 2), Eb4+Ab4 on 3 (roll 2)
       5  C           E4+G4 on 1 (roll 4)

    SECOND Kit
       1  C           C4+G4 on 1 (roll 4)
       2  F           C4+A4 on 1 (roll 4)
       3  G7          D4+G4 on 1 (roll 4)
       4  Eb/F Abm/D  G4 on 1 (roll 2)
       5  C           G4 on 1 (roll 4)

    CELLO
       1  C           E3+C4 on 1 (roll 4)
       2  F           F3+C4 on 1 (roll 4)
       3  G7          F3+B3 on 1 (roll 4)
       4  Eb/F Abm/D  Eb3+Bb3 on 1 (roll 2), Eb3+B3 on 3 (roll 2)
       5  C           E3+C4 on 1 (roll 4)

    CELLO Ben
       1  C           C4+E4 on 1
       2  F           A3+C4 on 1
       3  G7          G3+D4 on 1
       4  Eb/F Abm/D  G3 on 1
       5  C           C4+E4 on 1

    CELLO Eve
       1  C           C3 on 1 (roll 4)
       2  F           C3+F3 on 1 (roll 4)
       3  G7          F3 on 1 (roll 4)
       4  Eb/F Abm/D  rest
       5  C           C3 on 1 (roll 4)

    BASS
       1  C           C2 on 1 (roll 4)
       2  F           F2 on 1 (roll 4)
       3  G7          G2 on 1 (roll 4)
       4  Eb/F Abm/D  F2 on 1 (roll 2), D2 on 3 (roll 2)
       5  C           C2 on 1 (roll 4)

    """
  expect remarks_on(song) == [
    "second Kit: rests during Abm/D, as the pan lacks the notes",
    "cello Ben: rests during Abm/D, as the pan lacks the notes",
    "cello Eve: rests during Eb/F, Abm/D, as the pan lacks the notes",
  ]
}

test "a named bass keeps the bass line's rhythm, and may play a slash note" {
  song = sample("| [C] E5:4 | [D7] D5:1/2 [G/B] D5:7/2 | [Am/F#] E5:4 | [C] C5:4 |", [
    "title: Two Basses",
    "tempo: 126",
    "strum: calypso",
    "cello pan: C3-G4",
    "bass player Lee: 2",
    "bass pan Lee: D2 G2 B2 C3",
    "bass player Jo: advanced",
    "bass pan Jo: F#2 G2 A2 C3 D3",
  ])
  expect printed(song) == """
    Two Basses
    126 beats a minute, 4 in a bar, calypso strum

    LEAD
       1  C       E5 on 1 (roll 4)
       2  D7 G/B  D5 on 1 1& (roll 7/2)
       3  Am/F#   E5 on 1 (roll 4)
       4  C       C5 on 1 (roll 4)

    SECOND
       1  C       C4+G4 on 1& 1a 2& 2a 3& 3a 4& 4a
       2  D7 G/B  C4+F#4 on 1, B3+G4 on 1& 1a 2& 2a 3& 3a 4& 4a
       3  Am/F#   C4+A4 on 1& 1a 2& 2a 3& 3a 4& 4a
       4  C       C4+G4 on 1 (roll 4)

    CELLO
       1  C       E3+G3 on 1 1a 2& 3 3a 4&
       2  D7 G/B  D3+A3 on 1, D3+B3 on 1a 2& 3 3a 4&
       3  Am/F#   E3+C4 on 1 1a 2& 3 3a 4&
       4  C       E3+C4 on 1 (roll 4)

    BASS
       1  C       C2 on 1, G2 on 2, C2 on 3, E2 on 3a, G2 on 4&
       2  D7 G/B  D2 on 1, B2 on 1&, D3 on 2, B2 on 3 3a, D3 on 4&
       3  Am/F#   F#2 on 1, E2 on 2, F#2 on 3, C2 on 3a, E2 on 4&
       4  C       C2 on 1 (roll 4)

    BASS Lee
       1  C       C3 on 1 3
       2  D7 G/B  D2 on 1, B2 on 3
       3  Am/F#   C3 on 1 3
       4  C       C3 on 1

    BASS Jo
       1  C       C3 on 1, G2 on 2, C3 on 3, G2 on 3a 4&
       2  D7 G/B  D3 on 1 1& 2 3 3a 4&
       3  Am/F#   F#2 on 1 2 3, C3 on 3a, F#2 on 4&
       4  C       C3 on 1 (roll 4)

    """
  expect remarks_on(song) == [
    "bass Lee: thinned by 10 strokes to suit the player",
    "bass Lee: has a stand-in for the root of Am/F#",
    "bass Jo: has a stand-in for the root of G/B",
  ]
}

test "each bass who has a stand-in for a root is reported, even if their own pan has the root" {
  song = sample(
    "| [C] C5:4 | [G7] D5:2 [G/F#] D5:2 | [C] C5:4 |",
    band_of("beginner") + [
      "title: Small Bass",
      "strum: held",
      "cello pan: B2-G4",
      "bass pan: D2 E2 G2 A2 B2",
      "bass player Al: 4",
      "bass pan Al: C2-F3",
    ],
  )
  expect printed(song) == """
    Small Bass
    120 beats a minute, 4 in a bar, held strum

    LEAD
       1  C        C5 on 1
       2  G7 G/F#  D5 on 1 3
       3  C        C5 on 1

    SECOND
       1  C        C4+E4 on 1
       2  G7 G/F#  B3+F4 on 1, B3+G4 on 3
       3  C        C4+G4 on 1

    CELLO
       1  C        E3+G3 on 1
       2  G7 G/F#  D3+G3 on 1 3
       3  C        E3+G3 on 1

    BASS
       1  C        E2 on 1
       2  G7 G/F#  G2 on 1 3
       3  C        E2 on 1

    BASS Al
       1  C        E2 on 1
       2  G7 G/F#  G2 on 1 3
       3  C        E2 on 1

    """
  expect remarks_on(song) == [
    "bass: has a stand-in for the root of C, G/F#",
    "bass Al: has a stand-in for the root of C, G/F#",
  ]
}

test "a named player makes up for thinning, and plays a chord that the unnamed one sits out" {
  song = sample("| [Csus4] F5:1/2 [C] E5:3 [F] F5:1/2 | ~:4 | [Bm] D5:3 [G7] D5 | [C] C5:4 |", [
    "title: Slow Friends",
    "tempo: 126",
    "strum: held",
    "lead player: beginner",
    "cello pan: C3 E3 G3 A3 F3",
    "cello player Ben: beginner",
    "cello pan Ben: C3-G4",
    "lead player Ana: intermediate",
    "second player Kit: 1",
  ])
  expect printed(song) == """
    Slow Friends
    126 beats a minute, 4 in a bar, held strum

    LEAD
       1  Csus4 C F  F5 on 1, E5 on 1&, F5 on 4&
       2  F          let ring
       3  Bm G7      D5 on 1 4
       4  C          C5 on 1

    LEAD Ana
       1  Csus4 C F  F5 on 1, E5 on 1& (roll 3), F5 on 4& (roll 9/2)
       2  F          keep rolling
       3  Bm G7      D5 on 1 (roll 3) 4
       4  C          C5 on 1 (roll 4)

    SECOND
       1  Csus4 C F  C4+F4 on 1, C4+E4 on 1& (roll 3), C4+F4 on 4&
       2  F          C4+F4 on 1 (roll 4)
       3  Bm G7      B3+D4 on 1 (roll 3), B3+F4 on 4
       4  C          C4+E4 on 1 (roll 4)

    SECOND Kit
       1  Csus4 C F  C4+F4 on 1 4&
       2  F          let ring
       3  Bm G7      B3+D4 on 1
       4  C          C4+E4 on 1

    CELLO
       1  Csus4 C F  C3+G3 on 1 1& (roll 3), C3+A3 on 4&
       2  F          C3+A3 on 1 (roll 4)
       3  Bm G7      G3 on 4
       4  C          E3+G3 on 1 (roll 4)

    CELLO Ben
       1  Csus4 C F  C3+G3 on 1 2, C3+A3 on 4&
       2  F          let ring
       3  Bm G7      D3 on 1, G3 on 4
       4  C          E3+G3 on 1

    BASS
       1  Csus4 C F  C2 on 1 1& (roll 3), F2 on 4&
       2  F          F2 on 1 (roll 4)
       3  Bm G7      B2 on 1 (roll 3), G2 on 4
       4  C          C2 on 1 (roll 4)

    """
  expect remarks_on(song) == [
    "lead: the melody is kept, but is too fast for the player in bar 1; it fits at tempo 120",
    "second Kit: thinned by 3 strokes to suit the player",
    "second Kit: misses C in bar 1, G7 in bar 3, as the player has no time",
    "cello: rests during Bm, as the pan lacks the notes",
    "cello Ben: thinned by 1 stroke to suit the player",
  ]
}

test "a named player never changes another's recording, even by coming in first" {
  // Only Ben has a note for the first chord.
  others: List<Text> = [
    "tempo: 280",
    "beats: 2",
    "strum: held",
    "lead pan: G8",
    "second pan: C8",
    "cello pan: G7",
    "bass pan: E7",
    "cello player Eve: 4",
    "lead player Ana: 4",
  ]
  bars = "| [F#] r [C] G8 |"
  without_ben = sample(bars, others)
  with_ben = sample(bars, ["cello player Ben: 12", "cello pan Ben: F#7"] + others)
  for name in ["lead", "lead-Ana", "second", "cello", "cello-Eve", "bass"] {
    expect recording(with_ben, "{name}.wav") == recording(without_ben, "{name}.wav")
  }

  expect recording(with_ben, "band.wav") != recording(without_ben, "band.wav")
}

// The rest of this file draws whole classes. Their pans are small, so that they often lack notes.

type Step = Int where 0 <= it < 30
type Ticks = Int where 1 <= it < 96
data Child { role: Role, pan: [Step; 4], speed: Speed }
data Bar { first: Harmony, second: Harmony, change: Ticks, notes: [Step; 2] }

data Lesson {
  bars: [Bar; 3],
  tempo: Tempo,
  style: Style,
  unnamed_pan: [Step; 3],
  children: [Child; 5],
}

fn names_from_c4(steps: [Step]) -> Text { steps.map(step => pitch.name(60 + step)).join(" ") }

// The song, with just the children in these positions.
fn Lesson.song(self, present: [Int]) -> Song {
  var settings: List<Text> = ["tempo: {@tempo}", "strum: {@style.name}", "lead pan: C4-B6"]
  for role in ["cello", "bass"] { settings.push("{role} pan: {names_from_c4(@unnamed_pan)}") }
  for at in present {
    child = @children[at]
    settings.push("{child.role.name} player P{at}: {child.speed}")
    settings.push("{child.role.name} pan P{at}: {names_from_c4(child.pan)}")
  }

  var bars = ""
  for bar in @bars {
    bars.add("| [{bar.first.label}] {pitch.name(60 + bar.notes[0])}:{bar.change}/24 ")
    bars.add("[{bar.second.label}] {pitch.name(60 + bar.notes[1])}:{96 - bar.change}/24 ")
  }

  sample(bars, settings)
}

test "a named player never changes another's part or page" (lesson: Lesson) {
  all = lesson.song([0, 1, 2, 3, 4])
  parts = arrange.arrange(all)
  pages = sheet.pages(all, parts)
  expect Set.of(pages.map(page => page.file_name)).size == 9
  for fewer in [lesson.song([]), lesson.song([2]), lesson.song([4, 3, 1, 0])] {
    own = arrange.arrange(fewer)
    expect own.in_printed_order().all(part => parts.in_printed_order().has(part))
    expect sheet.pages(fewer, own).all(page => pages.has(page))
  }
}

test "any named player can play their part, which fits the chords or is from the melody" (
  lesson: Lesson,
) {
  song = lesson.song([0, 1, 2, 3, 4])
  parts = arrange.arrange(song).named
  for at, child in lesson.children {
    strokes = parts[at].strokes
    for index, stroke in strokes {
      bar = lesson.bars[stroke.at / 96]
      is_early = stroke.at % 96 < bar.change
      for struck in stroke.grip.pitches() {
        expect child.pan.any(step => 60 + step == struck)
        name = pitch.name(struck)
        if child.role == :lead {
          expect struck == 60 + bar.notes[if is_early { 0 } else { 1 }]
          expect stroke.is_repeat or stroke.at % 96 == if is_early { 0 } else { bar.change }
          expect stroke.end == stroke.at / 96 * 96 + if is_early { bar.change } else { 96 }
        } else {
          harmony = if is_early { bar.first } else { bar.second }
          expect harmony.letters.words().has(name[..name.size - 1])
          expect child.role == :bass or harmony != :b_flat_over_c or struck % 12 != 0
        }
      }

      if index > 0 {
        expect (stroke.at - strokes[index - 1].at) * 60 * child.speed >= 24 * lesson.tempo
      }
    }
  }
}

test "a named player with their part's pan and speed has its accompaniment" (lesson: Lesson) {
  song = lesson.song([])
  twins = song.players[1..].map(player => band.Player { ..player, name: "Twin" })
  parts = arrange.arrange(Song { ..song, named: twins })
  for twin in parts.named {
    expect Part { ..parts.part(twin.player.role), player: twin.player } == twin
  }
}

// The chords whose first note in this part isn't the one that their name asks of a bass.
fn Lesson.off_root(self, part: Part) -> List<Text> {
  var labels = List<Text>(), previous = Harmony.silence, is_awaited = false
  for tick in 0..96 * @bars.size {
    bar = @bars[tick / 96]
    harmony = if tick % 96 < bar.change { bar.first } else { bar.second }
    if harmony != previous { is_awaited = true }
    previous = harmony
    if is_awaited and part.notes.first_where(each => each.start == tick) is some(first) {
      name = pitch.name(first.grip.low)
      if name[..name.size - 1] != harmony.bass { labels.push_unique(harmony.label) }
      is_awaited = false
    }
  }

  labels
}

test "whenever a bass has a stand-in for a root, that's their last remark, and nobody else has it" (
  lesson: Lesson,
) {
  song = lesson.song([0, 1, 2, 3, 4])
  said = remarks_on(song)

  // Nobody is thinned at this tempo and speed.
  quick = song.named.map(player => band.Player { ..player, speed: 30 })
  var expected = List<Text>()
  for part in arrange.arrange(Song { ..song, tempo: 20, named: quick }).in_printed_order() {
    labels = lesson.off_root(part)
    if part.player.role != :bass or labels.is_empty() { continue }
    who = part.player.label(" ")
    expected.push("{who}: has a stand-in for the root of {labels.join(", ")}")
    expect said.filter(remark => remark.starts_with("{who}:")).last() == expected.last()
  }

  expect said.filter(remark => remark.contains("stand-in")) == expected
}
