import ./listen { loudest, strength }
import ./note { Grip, Note }

// At 120 beats a minute, 48 ticks are a second.
fn track_of(notes: [Note]) -> Track {
  var made: Tones = Map()
  Track(roll.play(notes, 120, 12), 120, edit made)
}

fn sound(track: Track, from: Int, to: Int) -> List<F64> {
  var block = List.filled(to - from, 0.0)
  track.add_to(edit block, from, 1.0)
  block
}

test "a note sounds from its start until just after its end" {
  track = track_of([Note { start: 48, end: 72, grip: Grip.single(69) }])
  expect loudest(sound(track, 0, 44_101)) == 0.0
  expect loudest(sound(track, 44_101, 44_150)) > 0.1
  expect loudest(sound(track, 77_175, 100_000)) == 0.0
}

test "both notes of a strum sound" {
  samples = sound(track_of([Note { start: 0, end: 12, grip: Grip { low: 69, high: 72 } }]), 0, 8000)
  expect strength(samples, 440.0) > 0.5 and strength(samples, 523.25) > 0.5
  expect strength(samples, 493.88) < 0.01
}

test "a roll is as loud at its end as in its middle" {
  track = track_of([Note { start: 0, end: 192, grip: Grip.single(each(60..72)) }])
  middle = loudest(sound(track, 80_000, 90_000))
  expect middle > 0.8 and loudest(sound(track, 165_000, 175_000)).is_near(middle, 0.05)
}

test "the sound is the same however it's cut into blocks" {
  track = track_of([
    Note { start: 0, end: 6, grip: Grip.single(60) },
    Note { start: 6, end: 54, grip: Grip { low: 60, high: 64 } },
  ])
  cut = each(1, 5512, 5513, 30_000, 60_000)
  expect sound(track, 0, cut) + sound(track, cut, 70_000) == sound(track, 0, 70_000)
}

test "a track sounds the same with tones that another track made" {
  notes = [Note { start: 0, end: 12, grip: Grip { low: 108, high: 112 } }]
  others = [Note { start: 6, end: 96, grip: Grip { low: 112, high: 115 } }]
  var made: Tones = Map()
  _ = Track(roll.play(others, 120, 12), 120, edit made)
  track = Track(roll.play(notes, 120, 12), 120, edit made)
  expect made.size == 3 and sound(track, 0, 30_000) == sound(track_of(notes), 0, 30_000)
}

// One sample of a track, worked out from all of its strokes. Each note rings until it's struck
// again or dies away, or else fades for a quarter of a second after its written end.
fn plain_sample(strokes: [Stroke], tempo: Tempo, tones: Map<Pitch, List<F64>>, at: Int) -> F64 {
  var total = 0.0
  for index, stroke in strokes {
    start = stroke.at * 110_250 / tempo
    end = stroke.end * 110_250 / tempo
    for struck, ringing in tones {
      if not stroke.grip.pitches().has(struck) { continue }
      unfaded = ringing.get(at - start) else continue
      var fade = end, stop = min(end + 11_025, start + ringing.size)
      if strokes[index + 1..].first_where(later => later.grip.pitches().has(struck))
          is some(again) {
        fade = min(fade, again.at * 110_250 / tempo)
        stop = min(stop, again.at * 110_250 / tempo + 220)
      }

      if at >= stop { continue }
      left = if at <= fade { 1.0 } else { F64(stop - at) / F64(stop - fade) }
      total += unfaded * force(stroke) * left * left
    }
  }

  total
}

// High notes are the quickest to make.
table Sticks | grip: Grip {
  lower      | Grip { low: 112, high: 112 }
  upper      | Grip { low: 119, high: 119 }
  both       | Grip { low: 112, high: 119 }
}

type Brisk = Int where 100 <= it <= 300
type Ticks = Int where 1 <= it <= 60

test "any stretch of a track agrees with a plain model" (
  written: [(Sticks, Ticks, Bool); 4],
  tempo: Brisk,
) {
  var notes = List<Note>(), end = 0
  for (sticks, ticks, follows_rest) in written {
    start = if follows_rest { end + 12 } else { end }
    end = start + ticks
    notes.push(Note { start, end, grip: sticks.grip })
  }

  strokes = roll.play(notes, tempo, 12)
  var made: Tones = Map()
  track = Track(strokes, tempo, edit made)
  tones = Map.of([Pitch(112), 119], struck => (struck, tone.pan(struck)))
  for at in 0..end * 110_250 / tempo + 12_000 by 211 {
    expect sound(track, at, at + 1)[0].is_near(plain_sample(strokes, tempo, tones, at), 0.000_001)
  }
}

test "a stroke on the beat is the hardest, and a roll's are the softest" {
  on_beat = Stroke { at: 24, end: 96, grip: Grip.single(60), is_repeat: false }
  off_beat = Stroke { ..on_beat, at: 36 }
  expect force(on_beat) > force(off_beat) > force(Stroke { ..on_beat, is_repeat: true }) > 0.5
}
