import ./band { Role }
import ./drawn { Harmony, Lesson, Musician, backing_roles, backing_settings }
import ./outputs { printed, remarks_on, starts }
import ./pitch
import ./rhythm { Style }
import ./samples { sample, short_tune }
import ./sheet
import ./song { Tempo }

test "the band strums, and then rolls the last chord with the lead" {
  parts = arrange(sample(short_tune))
  expect starts(parts.second) == [12, 18, 36, 42, 60, 66, 84, 90, 108, 114, 132, 138, 144]
  expect starts(parts.cello) == [0, 18, 36, 48, 66, 84, 96, 114, 132, 144]
  expect starts(parts.bass) == [0, 24, 48, 66, 84, 96, 120, 144]
  expect parts.part(each(Role.all)).strokes.count(stroke => stroke.at >= 144) == 12
}

test "the melody is kept even when it's too fast for the lead" {
  song = sample("| [C] C5:1/4 D5:1/4 E5:1/4 F5:1/4 G5:3 |", ["lead player: 1"])
  expect arrange(song).lead.strokes.map(stroke => stroke.at) == [0, 6, 12, 18, 24]
}

test "a melody that the lead pan can't play is refused" {
  expect arrange(sample("| F#5 C5 B3 F#5 |", ["lead pan: C5 F5"])) fails Unplayable {
    missing: [59, 78],
  }
}

test "nobody accompanies a tune with no chords" {
  parts = arrange(sample("| C5:4 |"))
  expect parts.second.notes.is_empty()
    and parts.cello.notes.is_empty()
    and parts.bass.notes.is_empty()
}

data Bar { first: Harmony, second: Harmony, change: u8 }

test "any band can play its parts, and they fit the chords" (
  bars: [Bar; 3],
  musicians: [Musician; 3],
  tempo: Tempo,
  style: Style,
) {
  var text = "", harmony_at = List<Harmony>()
  for bar in bars {
    ticks = 1 + Int(bar.change) % 95
    text.add("| [{bar.first.label}] C5:{ticks}/24 [{bar.second.label}] D5:{96 - ticks}/24 ")
    harmony_at += List.filled(ticks, bar.first) + List.filled(96 - ticks, bar.second)
  }

  song = sample(text, backing_settings(musicians) + ["tempo: {tempo}", "strum: {style.name}"])
  parts = arrange(song)
  for at, role in backing_roles {
    strokes = parts.part(role).strokes
    for index, stroke in strokes {
      for struck in stroke.grip.pitches() {
        name = pitch.name(struck)
        expect song.player(role).pan.has(struck)
        expect harmony_at[stroke.at].letters.words().has(name[..name.size - 1])
      }

      if index > 0 {
        seconds = F64(stroke.at - strokes[index - 1].at) / 24.0 * 60.0 / F64(tempo)
        expect seconds * F64(musicians[at].speed) > 0.999999
      }
    }
  }
}

test "good players on full pans play in every chord" (style: Style, first: Harmony) {
  song =
    sample("| [{first.label}] C5:1/2 [Eb] D5 [Am] E5:5/2 | [E7] E5:4 |", ["strum: {style.name}"])
  notes = arrange(song).part(each(Role.second, Role.cello, Role.bass)).notes
  expect song.tune.spans.all(span => notes.any(played => span.start <= played.start < span.end))
}

// The rest of this file is about named players.

test "each named player is thinned and rolled for their own speed" {
  song = sample("| [C] E5 G5 [G7] F5 D5 | [C] C5:4 |", [
    "title: Mixed Class",
    "tempo: 126",
    "strum: calypso",
    "cello pan: C3-G4",
    "second player: beginner",
    "cello player Zoe: 2",
    "second player Mary-Ann: advanced",
    "cello player Ben: beginner",
    "cello player Sam2: advanced",
  ])
  expect printed(song) == """
    Mixed Class
    126 beats a minute, 4 in a bar, calypso strum

    LEAD
       1  C G7  E5 on 1, G5 on 2, F5 on 3, D5 on 4
       2  C     C5 on 1 (roll 4)

    SECOND
       1  C G7  C4+E4 on 1& 2&, B3+F4 on 3&
       2  C     C4+E4 on 1

    SECOND Mary-Ann
       1  C G7  C4+E4 on 1& 1a 2& 2a, B3+F4 on 3& 3a 4& 4a
       2  C     C4+E4 on 1 (roll 4)

    CELLO
       1  C G7  E3+G3 on 1 1a 2&, D3+G3 on 3 3a 4&
       2  C     E3+G3 on 1 (roll 4)

    CELLO Zoe
       1  C G7  E3+G3 on 1, D3+G3 on 3
       2  C     E3+G3 on 1

    CELLO Ben
       1  C G7  E3+G3 on 1 1a, D3+G3 on 3 3a
       2  C     E3+G3 on 1

    CELLO Sam2
       1  C G7  E3+G3 on 1 1a 2&, D3+G3 on 3 3a 4&
       2  C     E3+G3 on 1 (roll 4)

    BASS
       1  C G7  C2 on 1, G2 on 2 3, B2 on 3a, D2 on 4&
       2  C     C2 on 1 (roll 4)

    """
  expect remarks_on(song) == [
    "second: thinned by 5 strokes to suit the player",
    "cello Zoe: thinned by 4 strokes to suit the player",
    "cello Ben: thinned by 2 strokes to suit the player",
  ]
}

test "a named player never changes another's part or page" (lesson: Lesson) {
  all = lesson.song([0, 1, 2, 3, 4])
  parts = arrange(all)
  pages = sheet.pages(all, parts)
  expect Set.of(pages.map(page => page.file_name)).size == 9
  for fewer in [lesson.song([]), lesson.song([2]), lesson.song([4, 3, 1, 0])] {
    own = arrange(fewer)
    expect own.in_printed_order().all(part => parts.in_printed_order().has(part))
    expect sheet.pages(fewer, own).all(page => pages.has(page))
  }
}

test "any named player can play their part, which fits the chords or is from the melody" (
  lesson: Lesson,
) {
  song = lesson.song([0, 1, 2, 3, 4])
  parts = arrange(song).named
  for at, child in lesson.children {
    strokes = parts[at].strokes
    for index, stroke in strokes {
      bar = lesson.bars[stroke.at / 96]
      is_early = stroke.at % 96 < bar.change
      for struck in stroke.grip.pitches() {
        expect child.pan.any(step => 60 + step == struck)
        name = pitch.name(struck)
        if child.role == :lead {
          expect struck == 60 + bar.notes[if is_early { 0 } else { 1 }]
          expect stroke.is_repeat or stroke.at % 96 == if is_early { 0 } else { bar.change }
          expect stroke.end == stroke.at / 96 * 96 + if is_early { bar.change } else { 96 }
        } else {
          harmony = if is_early { bar.first } else { bar.second }
          expect harmony.letters.words().has(name[..name.size - 1])
          expect child.role == :bass or harmony != :b_flat_over_c or struck % 12 != 0
        }
      }

      if index > 0 {
        expect (stroke.at - strokes[index - 1].at) * 60 * child.speed >= 24 * lesson.tempo
      }
    }
  }
}

test "a named player with their part's pan and speed has its accompaniment" (lesson: Lesson) {
  song = lesson.song([])
  twins = song.players[1..].map(player => band.Player { ..player, name: "Twin" })
  parts = arrange(Song { ..song, named: twins })
  for twin in parts.named {
    expect Part { ..parts.part(twin.player.role), player: twin.player } == twin
  }
}
