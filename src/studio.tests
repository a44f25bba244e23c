import ./arrange
import ./listen { loudest, strength }
import ./outputs { recording }
import ./samples { band_of, sample }

const five_mixes: List<Text> = ["band", "lead", "second", "cello", "bass"]

// Records a song, and returns the file's samples.
fn recorded(song: Song, name: Str) -> List<F64> {
  file = recording(song, "{name}.wav")
  expect file.le32(40) == u32(file.size - 44)
  List.filled_by(
    (file.size - 44) / 2,
    at => F64(i16.wrap(file.le16(44 + 2 * at) else panic("within the file"))) / 32767.0,
  )
}

// Each beat, at 120 beats a minute, has a click and then silence.
fn are_clicks(samples: [F64]) -> Bool {
  samples.chunks(22_050).all(beat => loudest(beat[..1000]) > 0.1 and loudest(beat[4000..]) == 0.0)
}

test "clicks count a bar and the rest before a pickup, and then the tune is on time" {
  samples = recorded(sample("| r A4 |", ["beats: 2"]), each(five_mixes))
  expect samples.size == 2 * 44_100 + 11_025
  expect are_clicks(samples[..66_150])
  expect samples[66_150] == 0.0 and loudest(samples[66_150..66_200]) > 0.05
  expect loudest(samples).is_near(0.9, 0.0001)
}

// Each pan has one note, by which it can be told from the others. The hertz are in the roles'
// order.
const one_note_pans: List<Text> = [
  "lead pan: A5", "second pan: G4", "cello pan: E3", "bass pan: C2",
]

const hertz = [880.0, 392.0, 164.81, 65.41]

test "a player's own part stands out, and the others can still be heard" {
  song = sample("| [C] A5 |", one_note_pans + ["beats: 1"])
  featured = each(Role.all)
  samples = recorded(song, featured.name)[44_100..66_150]
  own = strength(samples, hertz[Int(featured)])
  for other in Role.all.filter(role => role != featured) {
    expect own / 30.0 < strength(samples, hertz[Int(other)]) < own / 2.5
  }
}

test "the band's recording has every player, with the tune in front" {
  samples = recorded(sample("| [C] A5 |", one_note_pans + ["beats: 1"]), "band")[44_100..66_150]
  lead = strength(samples, hertz[0])
  for backing in hertz[1..] { expect lead / 3.0 < strength(samples, backing) < lead }
}

test "in every recording a roll keeps its note sounding, while a beginner's dies away" {
  beginner = each(Role.second, Role.bass)
  settings = one_note_pans + ["beats: 2", "tempo: 60", "{beginner.name} player: beginner"]
  samples = recorded(sample("| [C] A5:2 |", settings), each(five_mixes))[88_200..176_400]
  for role in Role.all {
    early = strength(samples.first_items(11_025), hertz[Int(role)])
    late = strength(samples.last_items(11_025), hertz[Int(role)])
    if role == beginner { expect late < early / 8.0 } else { expect late > early / 4.0 }
  }
}

test "a beginner's chord that comes in just before the bar line is still heard after it" {
  role = each(Role.second, Role.cello, Role.bass)
  settings: List<Text> = ["beats: 2", "tempo: 126", "strum: held", "{role.name} player: beginner"]
  song = sample("| r:3/2 [C] r:1/2 | r:2 | [NC] r:2 |", one_note_pans + settings)

  // A beat is 21,000 samples, and this is the second beat of bar 2.
  samples = recorded(song, role.name)[105_000..126_000]
  expect strength(samples, hertz[Int(role)]) > 0.01
}

// The band comes in before the tune, and at this tempo a tick is 375 samples.
fn two_bars(named: [Text]) -> Song {
  sample("| r [C] r E5:1/2 G5:1/2 | [G7] D5:3 |", ["beats: 3", "tempo: 294"] + named)
}

// There's a level for each part, in the order in which they're printed.
fn expect_mix(song: Song, mix: Str, levels: [F64]) {
  var expected = List.filled(144 * 375 + 11_025, 0.0)
  var tones: Tones = Map()
  for at, part in arrange.arrange(song).in_printed_order() {
    Track(part.strokes, 294, edit tones).add_to(edit expected, 0, levels[at])
  }

  gain = 0.9 / loudest(expected)
  samples = recorded(song, mix)[72 * 375..]
  expect samples.size == expected.size
  for at in 24 * 375..samples.size { expect samples[at].is_near(gain * expected[at], 0.0001) }
}

test "a recording is the four parts' strokes, from the first entry to the last note's fading" {
  (mix, levels) = each(
    ("band", [1.0, 0.35, 0.3, 0.6]),
    ("lead", [1.0, 0.0875, 0.075, 0.15]),
    ("second", [0.25, 1.0, 0.075, 0.15]),
    ("cello", [0.25, 0.0875, 1.0, 0.15]),
    ("bass", [0.25, 0.0875, 0.075, 1.0]),
  )
  expect_mix(two_bars([]), mix, levels)
}

test "the band has every named player, and a player's own recording has no other" {
  song = two_bars([
    "cello player Ben: 4",
    "cello pan Ben: C6-C7",
    "lead player Ana: 4",
    "cello player Eve: 30",
    "cello pan Eve: C7-C8",
  ])

  // These are for the lead, Ana, the second, the cello, Ben, Eve and the bass.
  (mix, levels) = each(
    ("band", [1.0, 0.5, 0.35, 0.3, 0.075, 0.075, 0.6]),
    ("cello", [0.25, 0.0, 0.0875, 1.0, 0.0, 0.0, 0.15]),
    ("cello-Ben", [0.25, 0.0, 0.0875, 0.0, 1.0, 0.0, 0.15]),
    ("cello-Eve", [0.25, 0.0, 0.0875, 0.0, 0.0, 1.0, 0.15]),
    ("lead-Ana", [0.0, 1.0, 0.0875, 0.075, 0.0, 0.0, 0.15]),
  )
  expect_mix(song, mix, levels)
}

test "a named player never changes another's recording, even by coming in first" {
  // Only Ben has a note for the first chord.
  others: List<Text> = [
    "tempo: 280",
    "beats: 2",
    "strum: held",
    "lead pan: G8",
    "second pan: C8",
    "cello pan: G7",
    "bass pan: E7",
    "cello player Eve: 4",
    "lead player Ana: 4",
  ]
  bars = "| [F#] r [C] G8 |"
  without_ben = sample(bars, others)
  with_ben = sample(bars, ["cello player Ben: 12", "cello pan Ben: F#7"] + others)
  for name in ["lead", "lead-Ana", "second", "cello", "cello-Eve", "bass"] {
    expect recording(with_ben, "{name}.wav") == recording(without_ben, "{name}.wav")
  }

  expect recording(with_ben, "band.wav") != recording(without_ben, "band.wav")
}

test "the clicks go on until somebody who's in that recording enters" {
  // Only Ben has a note for beat 1, and Ana lacks the melody's note on beat 2.
  settings = one_note_pans + [
    "beats: 3",
    "cello player Ben: 4",
    "cello pan Ben: F#3",
    "lead player Ana: 4",
    "lead pan Ana: C5",
  ]
  song = sample("| [F#] r A5 r |", settings)
  (mix, entry) = each(("band", 0), ("cello-Ben", 0), ("cello", 1), ("bass", 1), ("lead-Ana", 3))
  bar = recorded(song, mix)[66_150..132_300]
  expect are_clicks(bar[..entry * 22_050])
  if entry < 3 { expect loudest(bar[entry * 22_050..][4000..22_050]) > 0.1 }
}

test "the clicks go on past a song's first bar, and each bar's first is the higher" {
  samples = recorded(sample("| r:2 | r A4 |", ["beats: 2"]), "band")
  for beat, click in samples[..110_250].chunks(22_050).list() {
    expect (strength(click[..1000], 1600.0) > strength(click[..1000], 1200.0)) == (beat % 2 == 0)
    expect loudest(click) > 0.1
  }

  expect loudest(samples[92_200..110_250]) == 0.0 and loudest(samples[110_250..110_300]) > 0.05
}

test "there are fifteen clicks before a pickup at the end of the third bar" {
  settings = band_of("beginner") + ["strum: held"]
  samples = recorded(sample("| r:4 | r:4 | r:3 G4 | [C] C5:4 |", settings), "lead")
  expect samples.size == 20 * 22_050 + 11_025
  expect are_clicks(samples[..15 * 22_050]) and loudest(samples[15 * 22_050 + 4000..][..1000]) > 0.1
}

test "with one beat in a bar, the count-in is two bars" {
  samples = recorded(sample("| A4 |", ["beats: 1"]), "band")
  expect samples.size == 3 * 22_050 + 11_025
  expect are_clicks(samples[..44_100]) and loudest(samples[48_100..]) > 0.1
}

test "a pickup between two clicks is on time" {
  samples = recorded(sample("| r:1/2 A4:1/2 |", ["beats: 1"]), "band")
  expect samples.size == 66_150 + 11_025
  expect loudest(samples[49_050..55_126]) == 0.0 and loudest(samples[55_126..55_175]) > 0.05
}

test "a song of rests has clicks to its last bar's end, and is silent after them" {
  samples = recorded(sample("| r | r |", ["beats: 1"]), "band")
  expect are_clicks(samples[..88_200]) and loudest(samples[88_200..]) == 0.0
}

type FewBeats = Int where 1 <= it <= 3
type Halves = Int where 0 <= it <= 12

// The melody's one note and then the chord come in after these numbers of half beats, unless the
// song is over by then. Ana's pan lacks the note, and only Ben's has a note of the chord.
fn late_entries(beats: FewBeats, note_at: Halves, chord_at: Halves, ben_speed: Int = 30) -> Song {
  var bars = ""
  for half in 0..12 {
    if half % (2 * beats) == 0 { bars.add("| ") }
    if half == chord_at { bars.add("[F#] ") }
    bars.add(if half == note_at { "G8:1/2 " } else { "r:1/2 " })
  }

  sample(bars, [
    "tempo: 294",
    "beats: {beats}",
    "strum: held",
    "lead pan: G8",
    "second pan: C8",
    "cello pan: C8",
    "bass pan: C8",
    "lead player Ana: 4",
    "lead pan Ana: C8",
    "cello player Ben: {ben_speed}",
    "cello pan Ben: F#8",
  ])
}

test "every recording has a click on each beat before its first note, and at least two" (
  beats: FewBeats,
  note_at: Halves,
  chord_at: Halves,
) {
  song = late_entries(beats, note_at, chord_at)
  first_notes = [
    ("band", min(note_at, chord_at)),
    ("bass", note_at),
    ("cello-Ben", min(note_at, chord_at)),
    ("lead-Ana", 12),
  ]
  for (name, first_note) in first_notes {
    // Half a beat is 4,500 samples. A click is over by the 4,000th, and a note isn't.
    halves = recorded(song, name).chunks(4500).map(half => copy half)
    count_in = 2 * max(beats, 2)
    expect halves.size == count_in + 12 + 3
    for at, half in halves[..count_in + first_note] {
      expect (loudest(half[..1000]) > 0.1) == (at % 2 == 0) and loudest(half[4000..]) == 0.0
    }

    if first_note < 12 {
      expect loudest(halves[count_in + first_note][4000..]) > 0.0
    } else {
      expect halves[count_in + 12..].all(half => loudest(half) == 0.0)
    }
  }
}

test "the clicks go on past a first stroke that's thinned out" {
  // Ben's stroke on beat 3 gives way to the ending, so the melody is first, half a beat later.
  song = late_entries(3, 5, 4, ben_speed: 4)
  expect arrange.arrange(song).named[1].notes.map(each => each.start) == [72]
  halves = recorded(song, "cello-Ben")[10 * 4500..]
  expect loudest(halves[..1000]) > 0.1 and loudest(halves[4000..4500]) == 0.0
  expect loudest(halves[8500..9000]) > 0.0
}

test "a song that no WAV file can hold is refused" {
  // Each bar lasts 48 seconds, and so does the count-in.
  slow: List<Text> = ["tempo: 20", "beats: 16"]
  longest = sample("| r:16 ".repeat(1013), slow)
  expect Studio(longest, arrange.arrange(longest), 20).mixes[0].length
    == 1014 * 48 * 44_100 + 11_025
  longer = sample("| r:16 ".repeat(1014), slow)
  expect Studio(longer, arrange.arrange(longer), 20) fails TooLong {}
}
