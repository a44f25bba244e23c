// Plays one note that starts at tick 24, at 120 beats a minute. Returns each stroke's time and
// notes.
fn played(ticks: Int, grip: Grip, speed: Speed) -> List<(Int, Int, Int)> {
  play([Note { start: 24, end: 24 + ticks, grip }], 120, speed)
    .map(stroke => (stroke.at, Int(stroke.grip.low), Int(stroke.grip.high)))
}

test "a note of under two beats is struck once" {
  expect played(47, Grip.single(60), 12) == [(24, 60, 60)]
}

test "a long note is rolled as fast as its player can, up to twelve strokes a second" {
  (speed, in_one_second) = each((5, 4), (6, 6), (8, 8), (12, 12), (30, 12))
  expect played(48, Grip.single(60), speed).size == in_one_second
}

test "a roll on two notes alternates between them" {
  expect played(48, Grip { low: 60, high: 64 }, 5)
    == [(24, 60, 64), (34, 60, 60), (44, 64, 64), (54, 60, 60)]
}

test "a beginner lets a long note ring" { expect played(96, Grip.single(60), 4) == [(24, 60, 60)] }

test "at any tempo, a player who can roll does" (tempo: Tempo, speed: Speed) {
  strokes = play([Note { start: 0, end: 48, grip: Grip.single(60) }], tempo, speed)
  expect (strokes.size > 1) == (speed >= 5)
}

test "at any tempo, a roll is as near to its player's speed as it can be, up to twelve a second" (
  tempo: Tempo,
  speed: Speed,
) {
  strokes = play([Note { start: 0, end: 96, grip: Grip.single(60) }], tempo, speed)
  for at in 1..strokes.size {
    ticks = strokes[at].at - strokes[at - 1].at
    expect (ticks - 1) * 60 * min(speed, 12) < 24 * tempo <= ticks * 60 * min(speed, 12)
  }
}
