// The late strokes and ties that slow players are given, from the song's text to their parts.
import ./arrange
import ./band { Speed }
import ./drawn { Harmony, Musician, backing_roles, backing_settings }
import ./outputs { accompaniment, printed, remarks_on }
import ./rhythm { Style }
import ./samples { sample }
import ./song { Song, Tempo }

const beginners: List<Text> = [
  "tempo: 126",
  "strum: held",
  "second player: beginner",
  "cello pan: C3-G4",
  "cello player: beginner",
  "bass player: beginner",
]

test "a long chord after a short one is struck late" {
  song = sample("| [Csus4] F5:1/2 [C] E5:7/2 | [G7] D5:4 | [C] C5:4 |", beginners)
  expect accompaniment(song) == """
    SECOND
       1  Csus4 C  C4+G4 on 1 2
       2  G7       D4+G4 on 1
       3  C        C4+G4 on 1

    CELLO
       1  Csus4 C  F3+C4 on 1, E3+C4 on 2
       2  G7       F3+B3 on 1
       3  C        E3+C4 on 1

    BASS
       1  Csus4 C  C2 on 1 2
       2  G7       G2 on 1
       3  C        C2 on 1

    """
}

test "a late stroke waits for its own player, and stays out if there's no place for it" {
  song = sample(
    "| [C] E5 [F] F5 [G7] D5:2 | [Am] C5 [C/E] E5:3 | [C] C5:4 |",
    beginners + ["cello player: 3", "bass player: 2"],
  )
  expect accompaniment(song) == """
    SECOND
       1  C F G7  C4+G4 on 1, C4+A4 on 2, D4+G4 on 3
       2  Am C/E  C4+A4 on 1, C4+G4 on 2
       3  C       C4+G4 on 1

    CELLO
       1  C F G7  E3+C4 on 1, F3+C4 on 2, F3+B3 on 3
       2  Am C/E  E3+C4 on 1 2
       3  C       E3+C4 on 1

    BASS
       1  C F G7  C2 on 1, G2 on 3
       2  Am C/E  A2 on 1, E2 on 2&
       3  C       C2 on 1

    """
}

test "a waltz's bass strikes a chord late too" {
  song = sample(
    "| [Gsus4] C5:1/2 [G] B4:2 [C] C5:1/2 | ~:3 | C5:3 |",
    beginners + ["tempo: 144", "beats: 3", "strum: waltz"],
  )
  expect accompaniment(song) == """
    SECOND
       1  Gsus4 G C  C4+G4 on 1, B3+G4 on 2 3
       2  C          C4+G4 on 2 3
       3  C          C4+G4 on 1

    CELLO
       1  Gsus4 G C  D3+G3 on 1 2 3
       2  C          E3+G3 on 2 3
       3  C          E3+G3 on 1

    BASS
       1  Gsus4 G C  G2 on 1 2
       2  C          C2 on 1
       3  C          C2 on 1

    """
}

test "a chord that comes in just before the bar line rings on" {
  song = sample("| [C] E5:7/2 [F] F5:1/2 | ~:4 | [C] C5:4 |", beginners)
  expect accompaniment(song) == """
    SECOND
       1  C F  C4+G4 on 1, C4+A4 on 4&
       2  F    let ring
       3  C    C4+G4 on 1

    CELLO
       1  C F  E3+C4 on 1, F3+C4 on 4&
       2  F    let ring
       3  C    E3+C4 on 1

    BASS
       1  C F  C2 on 1, F2 on 4&
       2  F    let ring
       3  C    C2 on 1

    """
}

test "a calypso's strokes are tied too, but only to the same notes" {
  song = sample("| [C] E5:7/2 [F] F5:1/2 | ~:4 | [C] C5:4 |", beginners + ["strum: calypso"])
  expect accompaniment(song) == """
    SECOND
       1  C F  C4+G4 on 1& 2& 3&, C4+A4 on 4&
       2  F    C4+A4 on 1& 2& 3&
       3  C    C4+G4 on 1

    CELLO
       1  C F  E3+C4 on 1 1a 3 3a, F3+C4 on 4&
       2  F    let ring, F3+C4 on 1a 3 3a
       3  C    E3+C4 on 1

    BASS
       1  C F  C2 on 1, G2 on 2, C2 on 3, E2 on 3a, F2 on 4&
       2  F    let ring, C2 on 2, F2 on 3, A2 on 3a
       3  C    C2 on 1

    """
}

test "late and tied notes are rolled like any others of their length" {
  song = sample(
    "| [Csus4] F5:1/2 [C] E5:7/2 | ~:7/2 [F] F5:1/2 | ~:4 | [C] C5:4 |",
    beginners + ["tempo: 160", "second player: advanced", "cello player: 5", "bass player: 2"],
  )
  expect accompaniment(song) == """
    SECOND
       1  Csus4 C  C4+G4 on 1 1& (roll 7/2)
       2  C F      C4+G4 on 1 (roll 7/2), C4+A4 on 4&
       3  F        C4+A4 on 1 (roll 4)
       4  C        C4+G4 on 1 (roll 4)

    CELLO
       1  Csus4 C  F3+C4 on 1, E3+C4 on 2 (roll 3)
       2  C F      E3+C4 on 1 (roll 7/2), F3+C4 on 4& (roll 9/2)
       3  F        keep rolling
       4  C        E3+C4 on 1 (roll 4)

    BASS
       1  Csus4 C  C2 on 1 2&
       2  C F      C2 on 1, F2 on 4&
       3  F        let ring
       4  C        C2 on 1

    """
}

test "a passing chord with no place for a late stroke stays out" {
  song = sample("| [C] E5:7/2 [G7] D5:1/2 | [F] F5:4 | [C] C5:4 |", beginners)
  expect accompaniment(song) == """
    SECOND
       1  C G7  C4+E4 on 1
       2  F     C4+F4 on 1
       3  C     C4+E4 on 1

    CELLO
       1  C G7  E3+G3 on 1
       2  F     C3+A3 on 1
       3  C     C3+G3 on 1

    BASS
       1  C G7  C2 on 1
       2  F     F2 on 1
       3  C     C2 on 1

    """
}

test "several strokes in a row are tied on, but not past the chord's end" {
  // This player needs five beats between strokes, and plays C2 for both C and C7.
  settings: List<Text> = ["beats: 1", "tempo: 300", "bass player: 1"]
  song = sample("| [C] C5 | ~ | ~ | [C7] ~ | ~ | [F] ~ |", beginners + settings)
  expect arrange.arrange(song).bass.notes.map(each => (each.start, each.end))
    == [(0, 72), (120, 144)]
}

test "a named player makes up for thinning, and plays a chord that the unnamed one sits out" {
  song = sample("| [Csus4] F5:1/2 [C] E5:3 [F] F5:1/2 | ~:4 | [Bm] D5:3 [G7] D5 | [C] C5:4 |", [
    "title: Slow Friends",
    "tempo: 126",
    "strum: held",
    "lead player: beginner",
    "cello pan: C3 E3 G3 A3 F3",
    "cello player Ben: beginner",
    "cello pan Ben: C3-G4",
    "lead player Ana: intermediate",
    "second player Kit: 1",
  ])
  expect printed(song) == """
    Slow Friends
    126 beats a minute, 4 in a bar, held strum

    LEAD
       1  Csus4 C F  F5 on 1, E5 on 1&, F5 on 4&
       2  F          let ring
       3  Bm G7      D5 on 1 4
       4  C          C5 on 1

    LEAD Ana
       1  Csus4 C F  F5 on 1, E5 on 1& (roll 3), F5 on 4& (roll 9/2)
       2  F          keep rolling
       3  Bm G7      D5 on 1 (roll 3) 4
       4  C          C5 on 1 (roll 4)

    SECOND
       1  Csus4 C F  C4+F4 on 1, C4+E4 on 1& (roll 3), C4+F4 on 4&
       2  F          C4+F4 on 1 (roll 4)
       3  Bm G7      B3+D4 on 1 (roll 3), B3+F4 on 4
       4  C          C4+E4 on 1 (roll 4)

    SECOND Kit
       1  Csus4 C F  C4+F4 on 1 4&
       2  F          let ring
       3  Bm G7      B3+D4 on 1
       4  C          C4+E4 on 1

    CELLO
       1  Csus4 C F  C3+G3 on 1 1& (roll 3), C3+A3 on 4&
       2  F          C3+A3 on 1 (roll 4)
       3  Bm G7      G3 on 4
       4  C          E3+G3 on 1 (roll 4)

    CELLO Ben
       1  Csus4 C F  C3+G3 on 1 2, C3+A3 on 4&
       2  F          let ring
       3  Bm G7      D3 on 1, G3 on 4
       4  C          E3+G3 on 1

    BASS
       1  Csus4 C F  C2 on 1 1& (roll 3), F2 on 4&
       2  F          F2 on 1 (roll 4)
       3  Bm G7      B2 on 1 (roll 3), G2 on 4
       4  C          C2 on 1 (roll 4)

    """
  expect remarks_on(song) == [
    "lead: the melody is kept, but is too fast for the player in bar 1; it fits at tempo 120",
    "second Kit: thinned by 3 strokes to suit the player",
    "second Kit: misses C in bar 1, G7 in bar 3, as the player has no time",
    "cello: rests during Bm, as the pan lacks the notes",
    "cello Ben: thinned by 1 stroke to suit the player",
  ]
}

// The rest of this file draws songs with both passing chords and long ones, on and off the beat.

table Length  | ticks: Int {
  tick        | 1
  sixteenth   | 6
  triplet     | 8
  eighth      | 12
  beat        | 24
  dotted_beat | 36
  long        | 84
  very_long   | 204
}

type ShortBar = Int where 1 <= it <= 5
type SlowSpeed = Int where 1 <= it <= 6
data Change { harmony: Harmony, length: Length }

data Rehearsal {
  changes: [Change; 10],
  beats: ShortBar,
  tempo: Tempo,
  style: Style,
  speed: SlowSpeed,
  missing: u16,
}

// The melody rests, and the last chord fills its bar.
fn Rehearsal.bars(self) -> Text {
  bar_ticks = 24 * @beats
  var bars = "", at = 0
  for change in @changes {
    end = at + change.length.ticks
    while at < end {
      if at % bar_ticks == 0 { bars.add("| ") }
      ticks = min(end - at, bar_ticks - at % bar_ticks)
      bars.add("[{change.harmony.label}] r:{ticks}/24 ")
      at += ticks
    }
  }

  if at % bar_ticks != 0 { bars.add("r:{bar_ticks - at % bar_ticks}/24") }
  bars
}

fn Rehearsal.song(self, tempo: Tempo, speed: Speed) -> Song {
  players = backing_settings([Musician { missing: @missing, speed }; 3])
  sample(@bars(), players + ["beats: {@beats}", "tempo: {tempo}", "strum: {@style.name}"])
}

fn Rehearsal.has_time(self, at: Int, notes: [Note]) -> Bool {
  notes.all(other => (other.start - at).abs() * 60 * @speed >= 24 * @tempo)
}

fn plain_during(notes: [Note], span: Span) -> List<Note> {
  notes.filter(each => span.start <= each.start < span.end)
}

// A plain model of the rules for late strokes and ties, which tries every tick.
fn Rehearsal.expected(self, full: [Note], spans: [Span]) -> List<Note> {
  stayed = pace.thin(full, pace.min_gap(@tempo, @speed))
  var notes = copy stayed
  for span in spans {
    first = plain_during(full, span).first() else continue
    if stayed.has(first) { continue }
    before = plain_during(stayed, span).first()?.start else span.end
    for at in first.start + 1..before {
      if at % 12 == 0 and @has_time(at, notes) {
        notes.push(Note { ..first, start: at, end: before })
        break
      }
    }
  }

  notes.sort_by(each => each.start)
  for span in spans {
    for dropped in plain_during(full, span).filter(each => not stayed.has(each)) {
      if edit notes.last_where(each => each.start < dropped.start) is some(last)
          and last.start >= span.start
          and last.grip == dropped.grip
          and last.end == dropped.start {
        last.end = dropped.end
      }
    }
  }

  notes
}

test "a slow player makes up for whatever they have time to, and the rest is reported" (
  rehearsal: Rehearsal,
) {
  song = rehearsal.song(rehearsal.tempo, rehearsal.speed)
  hurried = arrange.arrange(song)
  unhurried = arrange.arrange(rehearsal.song(20, 12))
  for role in backing_roles {
    expect unhurried.part(role).dropped == 0
    full = unhurried.part(role).notes
    notes = rehearsal.expected(full, song.tune.spans)
    expect hurried.part(role).notes == notes
    expect hurried.part(role).missed == song.tune.spans.filter(
      span => plain_during(full, span).size > 0 and plain_during(notes, span).size == 0
    )
  }
}
