import ./listen { loudest, strength }
import ./note { Grip, Note }

// At 120 beats a minute, 48 ticks are a second.
fn track_of(notes: [Note]) -> Track { Track(roll.play(notes, 120, 12), 120) }

fn sound(track: Track, from: Int, to: Int) -> List<F64> {
  var block = List.filled(to - from, 0.0)
  track.add_to(edit block, from, 1.0)
  block
}

test "a note sounds from its start until just after its end" {
  track = track_of([Note { start: 48, end: 72, grip: Grip.single(69) }])
  expect loudest(sound(track, 0, 44_101)) == 0.0
  expect loudest(sound(track, 44_101, 44_150)) > 0.1
  expect loudest(sound(track, 77_175, 100_000)) == 0.0
}

test "both notes of a strum sound" {
  samples = sound(track_of([Note { start: 0, end: 12, grip: Grip { low: 69, high: 72 } }]), 0, 8000)
  expect strength(samples, 440.0) > 0.5 and strength(samples, 523.25) > 0.5
  expect strength(samples, 493.88) < 0.01
}

test "a roll is as loud at its end as in its middle" {
  track = track_of([Note { start: 0, end: 192, grip: Grip.single(each(60..72)) }])
  middle = loudest(sound(track, 80_000, 90_000))
  expect middle > 0.8 and loudest(sound(track, 165_000, 175_000)).is_near(middle, 0.05)
}

test "the sound is the same however it's cut into blocks" {
  track = track_of([
    Note { start: 0, end: 6, grip: Grip.single(60) },
    Note { start: 6, end: 54, grip: Grip { low: 60, high: 64 } },
  ])
  cut = each(1, 5512, 5513, 30_000, 60_000)
  expect sound(track, 0, cut) + sound(track, cut, 70_000) == sound(track, 0, 70_000)
}
