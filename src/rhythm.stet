// The rhythms that the accompanying parts play.
import ./note { ticks_per_beat }
import ./tune { Span }

// A pattern has four steps to a beat. It repeats, and starts again with each bar. An x is a strum,
// a dash holds a note on, and a dot is a rest. In the bass, 1, 3 and 5 say which note of the chord.
pub table Style | second: Str    | cello: Str     | bass: Str {
  calypso       | "..xx"         | "x-.x-.x-"     | "1---5---1--3--5-"
  reggae        | "....x-.."     | "..x-"         | "1--1-.5-1---3-5-"
  waltz         | "....x-..x-.." | "....x-..x-.." | "1------....."
  held          | "-"            | "-"            | "-"
}

const ticks_per_step = ticks_per_beat / 4

// From the tick `ending` on, the band stops strumming and holds the last chord.
pub data Groove { pattern: Str, bar_ticks: Int, ending: Int }

pub type Degree = root | third | fifth

// One note of a rhythm, before it's given any pitch.
pub data Hit { start: Int, end: Int, degree: Degree, weight: Int } where 0 <= start < end

type Step = strike(Degree) | hold | rest

fn Groove.step(self, at: Int) -> Step {
  if at >= @ending {
    return if at == @ending { :strike(:root) } else { :hold }
  }

  match @pattern[at % @bar_ticks / ticks_per_step % @pattern.size] {
    '.' => :rest
    '-' => if at % @bar_ticks == 0 { :strike(:root) } else { :hold }
    '3' => :strike(:third)
    '5' => :strike(:fifth)
    else => :strike(:root)
  }
}

pub const strongest = 3

// A bar's first beat is the strongest, then any other beat, and then an "&".
pub fn strength(at: Int, bar_ticks: Int) -> Int {
  require bar_ticks > 0
  claim 0 <= result <= strongest

  [bar_ticks, ticks_per_beat, ticks_per_beat / 2].count(length => at % length == 0)
}

// A chord's first hit gets more than any beat's strength on top, since it's the one that announces
// the change, and the held ending outweighs the two together. The claims on `hits` write the first
// out as 4, to catch a slip here.
const opening_weight = strongest + 1
const ending_weight = 2 * opening_weight

fn Groove.weight(self, at: Int) -> Int {
  if at == @ending { ending_weight } else { strength(at, @bar_ticks) }
}

// Returns the hits for one chord. There's always one, however short the chord is, and the first is
// on the root.
pub fn Groove.hits(self, span: Span) -> List<Hit> {
  claim result.size > 0 and result[0].degree == :root
  claim every hit in result { span.start <= hit.start and hit.end <= span.end }
  claim hits_in_order(result)

  // Thinning drops a chord's first hit only for another chord's, or for the ending.
  claim result[0].weight >= 4
  claim every at in 1..result.size { result[at].weight < 4 or result[at].start == @ending }

  var hits = List<Hit>(), start = span.start
  while start < span.end {
    invariant every hit in hits { span.start <= hit.start and hit.end <= start }

    var end = min(span.end, (start + 1).round_up(ticks_per_step))
    if start < @ending { end = min(end, @ending) }
    match @step(start) {
      :strike(degree) => hits.push(Hit { start, end, degree, weight: @weight(start) })
      :hold => if edit hits.last() is some(last) {
        last.end = end
      } else {
        hits.push(Hit { start, end, degree: :root, weight: @weight(start) })
      }
      :rest => {}
    }

    start = end
  }

  if hits.is_empty() {
    end = min(span.end, span.start + ticks_per_beat)
    hits.push(Hit { start: span.start, end, degree: :root, weight: 0 })
  }

  hits[0] = Hit { ..hits[0], degree: :root, weight: opening_weight + @weight(hits[0].start) }
  hits
}

pub spec fn hits_in_order(hits: [Hit]) -> Bool {
  every later in 0..hits.size {
    every earlier in 0..later { hits[earlier].end <= hits[later].start }
  }
}
