// Lists where a part falls short of the song. advice.stet puts these lists into words.
import ./backing { Shape }
import ./band { Role }
import ./note { Note, in_order }
import ./pitch { Pitch }
import ./tune { Span, during, is_first, is_silent, spans_in_order }

// The chords that are listed as missed are just those that the player has notes for and never
// strikes.
pub spec fn lists_misses(missed: [Span], notes: [Note], spans: [Span], shapes: [Shape?]) -> Bool {
  shapes.size == spans.size
    and spans_in_order(missed)
    and every span in missed { spans.has(span) }
    and every at, span in spans {
      missed.has(span) == (shapes[at] is not none and is_silent(notes, span))
    }
}

pub fn missed_chords(notes: [Note], spans: [Span], shapes: [Shape?]) -> List<Span> {
  require shapes.size == spans.size
  proved require in_order(notes), spans_in_order(spans)
  claim lists_misses(result, notes, spans, shapes)

  var missed = List<Span>()
  for at, span in spans {
    if shapes[at] is not none and during(notes, span).is_empty() { missed.push(span) }
  }

  missed
}

// Names each chord for which the pan has nothing to play, once.
pub fn sat_out_chords(spans: [Span], shapes: [Shape?]) -> List<Text> {
  require shapes.size == spans.size

  var names = List<Text>()
  for at, span in spans {
    if shapes[at] is none { names.push_unique(span.chord.name) }
  }

  names
}

// A bass's first note in the chord isn't its root, or its slash note if it has one.
spec fn lacks_root(span: Span, full: [Note], role: Role) -> Bool {
  role == :bass and any first in full {
    is_first(first, span, full) and first.grip.low % 12 != span.chord.bass
  }
}

pub spec fn lists_rootless(names: [Text], full: [Note], spans: [Span], role: Role) -> Bool {
  every span in spans {
    if lacks_root(span, full, role) { names.has(span.chord.name) }
  }
    and every name in names {
      any span in spans { span.chord.name == name and lacks_root(span, full, role) }
    }
}

// Names each chord that a bass starts on a stand-in for the root, once. `full` is their part before
// thinning.
pub fn rootless_chords(full: [Note], spans: [Span]) -> List<Text> {
  proved require in_order(full)
  claim lists_rootless(result, full, spans, :bass)

  var names = List<Text>()
  for span in spans {
    first = during(full, span).first() else continue
    if first.grip.low % 12 != span.chord.bass { names.push_unique(span.chord.name) }
  }

  names
}

// The pitches are those that the notes have and the pan doesn't, once each, from low to high.
pub spec fn lists_lacking(pitches: [Pitch], notes: [Note], pan: [Pitch]) -> Bool {
  note.are_rising(pitches) and every struck: Pitch {
    pitches.has(struck) == (note.strike(notes, struck) and not pan.has(struck))
  }
}

pub fn lacking_pitches(notes: [Note], pan: [Pitch]) -> List<Pitch> {
  claim lists_lacking(result, notes, pan)

  note.pitches_in(notes).filter(each => not pan.has(each))
}
