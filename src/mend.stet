// Makes up for the strokes that thinning took, where the player has the time.
import ./note { Note, ticks_per_beat }
import ./tune { Span }

// A late stroke goes on a beat or an "&".
const half_beat = ticks_per_beat / 2

// Returns the notes that start during the chord.
pub fn during(notes: [Note], span: Span) -> [Note] {
  notes[count_before(notes, span.start)..count_before(notes, span.end)]
}

fn count_before(notes: [Note], tick: Int) -> Int {
  notes.partition_point(each => each.start < tick)
}

// Lets each note that stayed go on through the dropped ones that would only have repeated it.
// `full` is the part before it was thinned.
pub fn tie_on(kept: [Note], full: [Note], spans: [Span]) -> List<Note> {
  List.filled_by(kept.size, at => {
    played = kept[at]
    var limit = spans[spans.partition_point(span => span.end <= played.start)].end
    if kept.get(at + 1) is some(next) { limit = min(limit, next.start) }
    Note { ..played, end: tied_end(played, full, limit) }
  })
}

fn tied_end(played: Note, full: [Note], limit: Int) -> Int {
  var end = played.end
  for dropped in full[count_before(full, played.end)..] {
    if dropped.start != end or end >= limit or dropped.grip != played.grip { break }
    end = dropped.end
  }

  end
}

// Adds a late stroke to each chord whose first was thinned out, if there's a place for one. A
// late note needs no tie, since it already lasts until the next stroke or the chord's end.
pub fn strike_late(kept: [Note], full: [Note], spans: [Span], gap: Int) -> List<Note> {
  var notes = List<Note>()
  for span in spans {
    next = kept.get(count_before(kept, span.start))
    if during(full, span).first() is some(first)
        and late_note(first, span, notes.last(), next, gap) is some(late) {
      notes.push(late)
    }

    notes.extend(during(kept, span))
  }

  notes
}

// `last` is the player's last note before the chord, and `next` is the one after that. If `first`
// wasn't thinned out then it's `next` itself, so there's no place between them.
fn late_note(first: Note, span: Span, last: Note?, next: Note?, gap: Int) -> Note? {
  var start = first.start + 1, end = span.end
  if last is some(earlier) { start = max(start, earlier.start + gap) }
  start = start.round_up(half_beat)
  if next is some(later) {
    if later.start - start < gap { return none }
    end = min(end, later.start)
  }

  if start < end { Note { ..first, start, end } } else { none }
}
