import ./arrange
import ./band { Role }
import ./drawn { backing_roles }
import ./note { Grip }
import ./outputs { starts }
import ./rhythm { Style }
import ./samples { sample, short_tune }
import ./song { Beats }

// Thins notes that are given by their start and weight, and returns the starts that are left.
fn thinned(written: [(Int, Int)], gap: Int) -> List<Int> {
  notes =
    written.map(((start, weight)) => Note { start, end: start + 1, grip: Grip.single(60), weight })
  thin(notes, gap).map(each => each.start)
}

test "four strokes a second is just enough for eighth notes at 120" {
  expect min_gap(120, 4) == 12 and min_gap(121, 4) == 13
}

test "the fastest tempo for a gap is the last one that leaves time for it" {
  expect fastest_tempo(12, 4) == 120 and fastest_tempo(13, 4) == 130 and fastest_tempo(1, 1) == 2
}

test "sixteenth notes thin to eighths, and then to beats" {
  sixteenths = [(0, 3), (6, 0), (12, 1), (18, 0), (24, 2), (30, 0), (36, 1), (42, 0), (48, 2)]
  expect thinned(sixteenths, 6).size == 9
  expect thinned(sixteenths, 7) == [0, 12, 24, 36, 48]
  expect thinned(sixteenths, 13) == [0, 24, 48]
}

test "a weak note gives way to the chord change after it" {
  expect thinned([(0, 4), (42, 0), (48, 4)], 12) == [0, 48]
}

test "of two equal notes, the first stays" { expect thinned([(0, 1), (6, 1)], 12) == [0] }

test "a note isn't lost to one that's dropped itself" {
  expect thinned([(66, 0), (84, 1), (96, 4)], 26) == [66, 96]
}

// Goes through the notes from the weightiest down, and keeps each one that there's still room for.
fn plain_thinned(written: [(Int, Int)], gap: Int) -> List<Int> {
  var kept = List<Int>()
  for (start, _) in written.sorted_by(((start, weight)) => (-weight, start)) {
    if kept.all(other => (other - start).abs() >= gap) { kept.push(start) }
  }

  kept.sorted()
}

test "a note is dropped only for a nearby one that matters as much" (steps: List<(u8, u8)>) {
  var written = List<(Int, Int)>(), start = 0
  for (wait, weight) in steps {
    start += 1 + Int(wait) % 20
    written.push((start, Int(weight) % 6))
  }

  left = thinned(written, 12)
  expect left == plain_thinned(written, 12)
  for (dropped, weight) in written.filter(each => not left.has(each.0)) {
    expect written.any(other => 0 < (other.0 - dropped).abs() < 12 and other.1 >= weight)
  }
}

// The rest of this file thins the accompanying parts of whole songs.

test "a beginner's part is thinned, and nobody else's" {
  parts = arrange.arrange(sample(short_tune, ["second player: beginner"]))
  expect starts(parts.second) == [12, 36, 60, 84, 108, 132, 144] and parts.second.dropped == 6
  expect parts.cello == arrange.arrange(sample(short_tune)).cello
}

test "a beginner plays the chord that starts a bar, and not the passing one just before it" {
  role = each(Role.second, Role.cello, Role.bass)
  settings: List<Text> = ["tempo: 126", "strum: held", "{role.name} player: beginner"]
  song = sample("| [C] E5:7/2 [G7] D5:1/2 | [F] F5:4 | [C] C5:4 |", settings)
  expect starts(arrange.arrange(song).part(role)) == [0, 96, 192]
}

test "a chord that falls between strums keeps the strength of its beat" {
  // The waltz's bass has no stroke of its own in either of the short chords.
  settings: List<Text> = ["tempo: 126", "beats: 3", "strum: waltz", "bass player: beginner"]
  song = sample("| [C] E5:7/4 [D7] ~:1/4 [G] D5:1/2 [NC] ~:1/2 | [C] C5:3 |", settings)
  expect starts(arrange.arrange(song).bass) == [0, 48, 72]
}

test "a player who is just fast enough keeps every stroke" {
  // The second's strum has sixteenth notes, which come at a fifteenth of the tempo in a second.
  speed = each(2..=20)
  fitting =
    arrange.arrange(sample(short_tune, ["tempo: {15 * speed}", "second player: {speed}"])).second
  expect fitting.notes.size == 13 and fitting.dropped == 0
  slower = arrange.arrange(sample(short_tune, [
    "tempo: {15 * speed}",
    "second player: {speed - 1}",
  ])).second
  expect slower.notes.size == 7 and slower.dropped == 6
}

// Chords this short often come too fast for a player this slow.
type Ticks = Int where 1 <= it <= 30
type SlowSpeed = Int where 1 <= it <= 5

// Returns bars in which the chord changes after each of these lengths, and the ticks at which the
// chords start. The melody rests, and the last chord fills its bar.
fn changing_chords(lengths: [Ticks], bar_ticks: Int) -> (Text, List<Int>) {
  var changes: List<Int> = [0], bars = ""
  for index, ticks in lengths { changes.push(changes[index] + ticks) }
  for tick in 0..(changes[lengths.size] + 1).round_up(bar_ticks) {
    if tick % bar_ticks == 0 { bars.add("| ") }
    if changes.find(tick) is some(index) {
      bars.add(if index % 2 == 0 { "[C] " } else { "[G] " })
    }

    bars.add("r:1/24 ")
  }

  (bars, changes)
}

// This is the order of strokes in NOTES.md, worked out from the song's text and not from the notes'
// weights.
test "a slow player keeps the ending, then new chords, then strong beats" (
  lengths: [Ticks; 12],
  beats: Beats,
  tempo: Tempo,
  speed: SlowSpeed,
  style: Style,
) {
  (bars, changes) = changing_chords(lengths, 24 * beats)
  groove: List<Text> = ["beats: {beats}", "strum: {style.name}"]
  unhurried = arrange.arrange(sample(bars, groove + ["tempo: 20"]))
  players = backing_roles.map(role => "{role.name} player: {speed}")
  hurried = arrange.arrange(sample(bars, groove + players + ["tempo: {tempo}"]))
  for role in backing_roles {
    expect unhurried.part(role).dropped == 0
    all = starts(unhurried.part(role))
    firsts = changes.filter_map(change => all.filter(at => at >= change).min())
    weakest_first = all.sorted_by(
      at => (
        at == changes[lengths.size],
        firsts.has(at),
        [at % (24 * beats) == 0, at % 24 == 0, at % 12 == 0],
        -at,
      )
    )

    var kept = List<Int>()
    for at in reverse weakest_first {
      if kept.all(other => (other - at).abs() * 60 * speed >= 24 * tempo) { kept.push(at) }
    }

    // Any others are late strokes, which mend.tests checks.
    expect starts(hurried.part(role)).filter(at => all.has(at)) == kept.sorted()
  }
}
