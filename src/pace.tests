import ./note { Grip }

// Thins notes that are given by their start and weight, and returns the starts that are left.
fn thinned(written: [(Int, Int)], gap: Int) -> List<Int> {
  notes =
    written.map(((start, weight)) => Note { start, end: start + 1, grip: Grip.single(60), weight })
  thin(notes, gap).map(each => each.start)
}

test "four strokes a second is just enough for eighth notes at 120" {
  expect min_gap(120, 4) == 12 and min_gap(121, 4) == 13
}

test "the fastest tempo for a gap is the last one that leaves time for it" {
  expect fastest_tempo(12, 4) == 120 and fastest_tempo(13, 4) == 130 and fastest_tempo(1, 1) == 2
}

test "sixteenth notes thin to eighths, and then to beats" {
  sixteenths = [(0, 3), (6, 0), (12, 1), (18, 0), (24, 2), (30, 0), (36, 1), (42, 0), (48, 2)]
  expect thinned(sixteenths, 6).size == 9
  expect thinned(sixteenths, 7) == [0, 12, 24, 36, 48]
  expect thinned(sixteenths, 13) == [0, 24, 48]
}

test "a weak note gives way to the chord change after it" {
  expect thinned([(0, 4), (42, 0), (48, 4)], 12) == [0, 48]
}

test "of two equal notes, the first stays" { expect thinned([(0, 1), (6, 1)], 12) == [0] }

test "a note isn't lost to one that's dropped itself" {
  expect thinned([(66, 0), (84, 1), (96, 4)], 26) == [66, 96]
}

// Goes through the notes from the weightiest down, and keeps each one that there's still room for.
fn plain_thinned(written: [(Int, Int)], gap: Int) -> List<Int> {
  var kept = List<Int>()
  for (start, _) in written.sorted_by(((start, weight)) => (-weight, start)) {
    if kept.all(other => (other - start).abs() >= gap) { kept.push(start) }
  }

  kept.sorted()
}

test "a note is dropped only for a nearby one that matters as much" (steps: List<(u8, u8)>) {
  var written = List<(Int, Int)>(), start = 0
  for (wait, weight) in steps {
    start += 1 + Int(wait) % 20
    written.push((start, Int(weight) % 6))
  }

  left = thinned(written, 12)
  expect left == plain_thinned(written, 12)
  for (dropped, weight) in written.filter(each => not left.has(each.0)) {
    expect written.any(other => 0 < (other.0 - dropped).abs() < 12 and other.1 >= weight)
  }
}
