// A melody and its chords, built up from start to finish.
import ./chord { Chord }
import ./note { Grip, Note, count_before, in_order }
import ./pitch { Pitch }

// The time for which one chord lasts.
pub data Span { start: Int, end: Int, chord: Chord } where 0 <= start < end

// No two chords overlap, so at most one is the current chord.
pub spec fn spans_in_order(spans: [Span]) -> Bool {
  every later in 0..spans.size {
    every earlier in 0..later { spans[earlier].end <= spans[later].start }
  }
}

pub spec fn starts_in(each: Note, span: Span) -> Bool { span.start <= each.start < span.end }

// Nothing is struck during the chord.
pub spec fn is_silent(notes: [Note], span: Span) -> Bool {
  every each in notes { not starts_in(each, span) }
}

// The note starts during the chord, and no other does so sooner.
pub spec fn is_first(first: Note, span: Span, notes: [Note]) -> Bool {
  starts_in(first, span) and every other in notes { not (span.start <= other.start < first.start) }
}

// Returns the notes that start during the chord.
pub fn during(notes: [Note], span: Span) -> [Note] {
  proved require in_order(notes)

  notes[count_before(notes, span.start)..count_before(notes, span.end)]
}

// A gap in the melody is a rest, and a gap in the spans has no chord.
pub type Tune {
  pub readonly melody: List<Note> = [],
  pub readonly spans: List<Span> = [],
  pub readonly length: Size = 0,
}
  claim in_order(@melody), spans_in_order(@spans)
  claim every each in @melody { each.end <= @length and each.grip.low == each.grip.high }
  claim every span in @spans { span.end <= @length }

pub fn Tune.new() -> Tune { Tune {} }

// A tie holds on whatever came before it, whether that's a note or a rest.
pub type Sound = strike(Pitch) | tie | rest

// Adds the next stretch of the melody, and the chord that's under it.
pub fn Tune.add(edit self, sound: Sound, ticks: Int, chord: Chord?) {
  require ticks > 0
  claim @length == old @length + ticks
  claim if sound is :strike(struck) {
    @melody == old @melody + [Note { start: old @length, end: @length, grip: Grip.single(struck) }]
  }

  claim if chord is some(given) {
    @spans.last() is some(last)
      and last.chord == given
      and last.start <= old @length
      and last.end == @length
  } else {
    @spans == old @spans
  }

  start = @length
  end = start + ticks
  @length = end
  match sound {
    :strike(struck) => @melody.push(Note { start, end, grip: Grip.single(struck) })
    :tie => if edit @melody.last() is some(last) and last.end == start { last.end = end }
    :rest => {}
  }

  current = chord else return
  if edit @spans.last() is some(last) and last.end == start and last.chord == current {
    last.end = end
  } else {
    @spans.push(Span { start, end, chord: current })
  }
}
