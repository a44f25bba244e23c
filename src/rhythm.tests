import ./outputs { printed }
import ./samples { chord_of, sample }

fn hits_of(pattern: Str, start: Int, end: Int, beats: Int = 4, ending: Int = 9999) -> List<Hit> {
  Groove { pattern, bar_ticks: beats * 24, ending }.hits(Span { start, end, chord: chord_of("C") })
}

fn times(hits: [Hit]) -> List<(Int, Int)> { hits.map(hit => (hit.start, hit.end)) }

test "the calypso strum is off the beat, over three, three and two" {
  expect times(hits_of(Style.calypso.second, 0, 48)) == [(12, 18), (18, 24), (36, 42), (42, 48)]
  expect times(hits_of(Style.calypso.cello, 0, 48)) == [(0, 12), (18, 30), (36, 48)]
}

test "reggae has a chop on two and four, over the off-beats and a walking bass" {
  expect times(hits_of(Style.reggae.second, 0, 96)) == [(24, 36), (72, 84)]
  expect times(hits_of(Style.reggae.cello, 0, 96)) == [(12, 24), (36, 48), (60, 72), (84, 96)]
  bass = hits_of(Style.reggae.bass, 0, 96)
  expect times(bass) == [(0, 18), (18, 30), (36, 48), (48, 72), (72, 84), (84, 96)]
  expect bass.map(hit => hit.degree) == [:root, :root, :fifth, :root, :third, :fifth]
}

test "a waltz has the bass on one, and strums on two and three" {
  expect times(hits_of(Style.waltz.bass, 0, 72, beats: 3)) == [(0, 42)]
  expect times(hits_of(each(Style.waltz.second, Style.waltz.cello), 0, 72, beats: 3))
    == [(24, 36), (48, 60)]
}

test "a pattern starts again with each bar" {
  expect hits_of("x.......", 0, 144, beats: 3).map(hit => hit.start) == [0, 48, 72, 120]
}

test "a held chord is struck when it arrives, and in each bar" {
  expect times(hits_of(each(Style.held.second, Style.held.cello, Style.held.bass), 32, 200))
    == [(32, 96), (96, 192), (192, 200)]
}

test "the bass starts each chord on its root" {
  expect hits_of(Style.calypso.bass, 24, 96).map(hit => hit.degree)
    == [:root, :root, :third, :fifth]
}

test "a chord that falls between strums is still played" {
  expect times(hits_of(Style.calypso.second, 0, 12)) == [(0, 12)]
  expect times(hits_of("x.......", 6, 48)) == [(6, 30)]
}

test "with one beat in a bar, a strum that starts on beat 2 strikes each chord once" {
  pattern = each(Style.reggae.second, Style.waltz.second, Style.waltz.cello)
  expect times(hits_of(pattern, 24, 120, beats: 1)) == [(24, 48)]
}

test "a reggae with one beat in a bar has just each pattern's first beat" {
  song = sample("| [C] E5 | G5 | [G7] F5 | D5 | [C] C5 |", [
    "title: One in a Bar",
    "tempo: 100",
    "beats: 1",
    "strum: reggae",
    "cello pan: B2-G4",
  ])
  expect printed(song) == """
    One in a Bar
    100 beats a minute, 1 in a bar, reggae strum

    LEAD
       1  C   E5 on 1
       2  C   G5 on 1
       3  G7  F5 on 1
       4  G7  D5 on 1
       5  C   C5 on 1

    SECOND
       1  C   C4+E4 on 1
       2  C   rest
       3  G7  B3+F4 on 1
       4  G7  rest
       5  C   C4+E4 on 1

    CELLO
       1  C   E3+G3 on 1&
       2  C   E3+G3 on 1&
       3  G7  D3+G3 on 1&
       4  G7  D3+G3 on 1&
       5  C   E3+G3 on 1

    BASS
       1  C   C2 on 1 1a
       2  C   C2 on 1 1a
       3  G7  G2 on 1 1a
       4  G7  G2 on 1 1a
       5  C   C2 on 1

    """
}

test "the last chord is held, even from between two steps" {
  expect times(hits_of("x---", 0, 96, ending: 32)) == [(0, 24), (24, 32), (32, 96)]
}

test "a chord's first hit has the most weight, and then the bar's, and then each beat's" {
  expect hits_of("xxxx", 18, 60, beats: 2).map(hit => hit.weight) == [4, 2, 0, 1, 0, 3, 0]
}

test "the held ending outweighs a chord's first hit" {
  expect hits_of("x---", 0, 48, ending: 6).map(hit => hit.weight) == [7, 8]
}
