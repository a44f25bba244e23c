// Makes up for the strokes that thinning took. Here `full` is a part before it was thinned, `kept`
// is what stayed, and `tied` is what stayed once its ties have been added.
import ./backing { accompanies }
import ./note { Note, count_before, in_order, ticks_per_beat }
import ./pace { is_paced }
import ./pitch { Pitch }
import ./tune { Span, during, is_first, is_silent, spans_in_order, starts_in }

// A late stroke goes on a beat or an "&". The spec functions write 12, to catch a slip here.
const half_beat = ticks_per_beat / 2

spec fn are_in_chords(notes: [Note], spans: [Span]) -> Bool {
  every each in notes {
    any span in spans { starts_in(each, span) and each.end <= span.end }
  }
}

// A chord that had strokes is left with none only if, on every beat and "&" after the first of
// them, the player is too near to another stroke.
spec fn is_missed_only_for_time(span: Span, notes: [Note], full: [Note], gap: Int) -> Bool {
  every written in full {
    if starts_in(written, span) and is_silent(notes, span) {
      every tick in written.start + 1..span.end {
        if tick % 12 == 0 {
          any each in notes { -gap < each.start - tick < gap }
        }
      }
    }
  }
}

// The notes are a thinning of the full part, with its ties and then its late strokes.
pub spec fn is_mended(notes: [Note], full: [Note], spans: [Span], gap: Int) -> Bool {
  every span in spans { is_missed_only_for_time(span, notes, full, gap) } and any kept: [Note] {
    pace.is_thinning(kept, full, gap) and any tied: [Note] {
      is_tied(tied, kept, full, spans) and is_struck_late(notes, tied, full, spans, gap)
    }
  }
}

// Fits an accompanying part to a player who needs `gap` ticks between strokes.
pub fn thin_and_mend(full: [Note], spans: [Span], gap: Int, pan: ProofOnly<[Pitch]>) -> List<Note> {
  require gap > 0
  proved require in_order(full), spans_in_order(spans), accompanies(full, spans, pan)
  claim in_order(result) and is_paced(result, gap) and accompanies(result, spans, pan)
  claim is_mended(result, full, spans, gap)
  claim if is_paced(full, gap) { result == full }

  kept = pace.thin(full, gap)
  tied = tie_on(kept, full, spans)
  prove accompanies(tied, spans, pan)
  notes = strike_late(tied, full, spans, gap)
  prove every span in spans { is_missed_only_for_time(span, notes, full, gap) } by {
    had_no_room(span, notes, tied, full, gap)
  }

  notes
}

// The dropped stroke would only have repeated the note, in the same chord.
spec fn repeats(dropped: Note, played: Note, span: Span, kept: [Note]) -> Bool {
  dropped.grip == played.grip and starts_in(dropped, span) and not kept.has(dropped)
}

// The note goes on to `end` through dropped repeats of itself, and stops where they do.
spec fn is_tied_to(end: Int, played: Note, span: Span, kept: [Note], full: [Note]) -> Bool {
  played.end <= end <= span.end
    and every tick in played.end..end {
      any dropped in full {
        repeats(dropped, played, span, kept) and dropped.start <= tick < dropped.end
      }
    }
    and every dropped in full {
      if repeats(dropped, played, span, kept) { not (dropped.start <= end < dropped.end) }
    }
}

// The notes are those that stayed, and only their ties make any of them longer.
spec fn is_tied(notes: [Note], kept: [Note], full: [Note], spans: [Span]) -> Bool {
  notes.size == kept.size and every at, played in kept {
    notes[at].start == played.start and notes[at].grip == played.grip and any span in spans {
      starts_in(played, span) and is_tied_to(notes[at].end, played, span, kept, full)
    }
  }
}

// Lets each note that stayed go on through the dropped ones that would only have repeated it.
fn tie_on(kept: [Note], full: [Note], spans: [Span]) -> List<Note> {
  proved require in_order(kept), in_order(full), spans_in_order(spans), are_in_chords(full, spans)
  proved require every each in kept { full.has(each) }
  claim in_order(result) and is_tied(result, kept, full, spans)
  claim if kept == full { result == full }

  var notes = List<Note>()
  for at, played in kept {
    span = spans[spans.partition_point(each => each.end <= played.start)]
    notes.push(Note { ..played, end: tied_end(kept, at, span, full) })
  }

  notes
}

fn tied_end(kept: [Note], at: Int, span: Span, full: [Note]) -> Int {
  require 0 <= at < kept.size
  proved require in_order(kept), in_order(full), every each in kept { full.has(each) }
  proved require starts_in(kept[at], span)
  proved require every each in full {
    if starts_in(each, span) { each.end <= span.end }
  }

  claim is_tied_to(result, kept[at], span, kept, full)
  claim if at + 1 < kept.size { result <= kept[at + 1].start }
  claim if kept == full { result == kept[at].end }

  played = kept[at]
  limit = if kept.get(at + 1) is some(next) { min(span.end, next.start) } else { span.end }
  var end = played.end
  for dropped in full[count_before(full, played.end)..] {
    if dropped.start != end or end >= limit or dropped.grip != played.grip { break }
    end = dropped.end
  }

  end
}

// The tick is a later beat or "&" in the chord. It comes before any of the chord's strokes that
// stayed, and leaves time after the player's notes in earlier chords and before the next one.
spec fn is_place(
  tick: Int,
  first: Note,
  span: Span,
  notes: [Note],
  tied: [Note],
  gap: Int,
) -> Bool {
  tick % 12 == 0
    and first.start < tick < span.end
    and every each in notes {
      if each.start < span.start { each.start + gap <= tick }
    }
    and every each in tied {
      if each.start >= span.start { tick + gap <= each.start }
    }
}

spec fn is_late(
  late: Note,
  span: Span,
  notes: [Note],
  tied: [Note],
  full: [Note],
  gap: Int,
) -> Bool {
  any first in full {
    is_first(first, span, full)
      and late.grip == first.grip
      and is_place(late.start, first, span, notes, tied, gap)
  }
    and late.end <= span.end
    and (late.end == span.end or any next in tied { next.start == late.end })
}

// Wherever there's a place for a late stroke, the chord has been struck by then.
spec fn wastes_no_place(span: Span, notes: [Note], tied: [Note], full: [Note], gap: Int) -> Bool {
  every first in full {
    every tick in span.start..span.end {
      if is_first(first, span, full) and is_place(tick, first, span, notes, tied, gap) {
        any each in notes { span.start <= each.start <= tick }
      }
    }
  }
}

// The notes are those that stayed, and a late one in the earliest place of each chord that has any.
spec fn is_struck_late(notes: [Note], tied: [Note], full: [Note], spans: [Span], gap: Int) -> Bool {
  every each in tied { notes.has(each) }
    and every each in notes {
      tied.has(each) or any span in spans { is_late(each, span, notes, tied, full, gap) }
    }
    and every span in spans { wastes_no_place(span, notes, tied, full, gap) }
}

// A beat that was free in a silent chord would have been a place for its first stroke.
proof fn had_no_room(span: Span, notes: [Note], tied: [Note], full: [Note], gap: Int) {
  require gap > 0, in_order(full), wastes_no_place(span, notes, tied, full, gap)
  require every each in tied { notes.has(each) }
  claim is_missed_only_for_time(span, notes, full, gap)
}

// Adds a late stroke to each chord whose first was thinned out, if there's a place for one. A late
// note needs no tie, since it already lasts until the next stroke or the chord's end.
fn strike_late(tied: [Note], full: [Note], spans: [Span], gap: Int) -> List<Note> {
  require gap > 0
  proved require in_order(tied), in_order(full), spans_in_order(spans)
  proved require is_paced(tied, gap), are_in_chords(tied, spans)
  claim in_order(result) and is_paced(result, gap)
  claim is_struck_late(result, tied, full, spans, gap)
  claim if tied == full { result == full }

  var notes = List<Note>()
  spec var done = 0, taken = 0
  for at, span in spans {
    invariant done == if at == 0 { 0 } else { spans[at - 1].end }
    invariant 0 <= taken <= tied.size
      and every index, each in tied { (index < taken) == (each.start < done) }

    // Even a late stroke leaves time for the next one that stayed.
    invariant if notes.last() is some(last) and taken < tied.size {
      last.start + gap <= tied[taken].start
    }

    invariant every index in 0..taken { notes.has(tied[index]) }
    invariant every each in notes {
      tied.has(each) or any index in 0..at { is_late(each, spans[index], notes, tied, full, gap) }
    }

    invariant every index in 0..at { wastes_no_place(spans[index], notes, tied, full, gap) }
    invariant if tied == full { notes == tied[..taken] }

    if late_note(span, notes, tied, full, gap) is some(late) { notes.push(late) }
    notes.extend(during(tied, span))
    spec done = span.end
    spec taken = count_before(tied, span.end)
  }

  notes
}

// `earlier` is what the player strikes before this chord.
fn late_note(span: Span, earlier: [Note], tied: [Note], full: [Note], gap: Int) -> Note? {
  require gap > 0
  proved require in_order(earlier), in_order(tied), in_order(full)
  proved require every each in earlier { each.start < span.start }
  claim if result is some(late) {
    is_late(late, span, earlier, tied, full, gap) and every each in tied {
      if each.start >= span.start { late.end <= each.start }
    }
  }

  claim every first in full {
    every tick in span.start..span.end {
      if is_first(first, span, full) and is_place(tick, first, span, earlier, tied, gap) {
        result is some(late) and late.start <= tick
      }
    }
  }

  claim if tied == full { result is none }

  first = try during(full, span).first()
  var start = first.start + 1, end = span.end
  if earlier.last() is some(last) { start = max(start, last.start + gap) }
  start = start.round_up(half_beat)

  // If the first stroke wasn't thinned out, then it's `next`, and so there's no place.
  if tied.get(count_before(tied, span.start)) is some(next) {
    if next.start - start < gap { return none }
    end = min(end, next.start)
  }

  if start < end { Note { ..first, start, end } } else { none }
}
