// Fits the melody to a named lead, who plays what their pan and their speed allow.
import ./note { Note, in_order }
import ./pace { is_paced }
import ./pitch { Pitch }
import ./rhythm

spec fn is_as_written(played: Note, written: Note) -> Bool {
  played.start == written.start and played.end == written.end and played.grip == written.grip
}

// The longer note ranks higher, then the one on the stronger beat, and then the earlier.
spec fn outranks(winner: Note, loser: Note, bar_ticks: Int) -> Bool {
  longer_by = (winner.end - winner.start) - (loser.end - loser.start)
  stronger_by = rhythm.strength(winner.start, bar_ticks) - rhythm.strength(loser.start, bar_ticks)
  longer_by > 0
    or longer_by == 0 and (stronger_by > 0 or stronger_by == 0 and winner.start < loser.start)
}

// The notes are the melody's own, on the pan. Any other that the pan has is too close to one that
// stays and outranks it.
pub spec fn is_fitted(
  notes: [Note],
  melody: [Note],
  pan: [Pitch],
  bar_ticks: Int,
  gap: Int,
) -> Bool {
  bar_ticks > 0
    and every played in notes {
      pan.has(played.grip.low) and any written in melody { is_as_written(played, written) }
    }
    and every written in melody {
      if pan.has(written.grip.low) {
        any played in notes {
          is_as_written(played, written)
            or -gap < played.start - written.start < gap and outranks(played, written, bar_ticks)
        }
      }
    }
}

// The player needs `gap` ticks between strokes.
pub fn fit(melody: [Note], pan: [Pitch], bar_ticks: Int, gap: Int) -> List<Note> {
  require bar_ticks > 0
  proved require in_order(melody)
  claim in_order(result) and is_paced(result, gap)
  claim is_fitted(result, melody, pan, bar_ticks, gap)

  playable = melody.filter(each => pan.has(each.grip.low)).map(each => weighed(each, bar_ticks))
  notes = pace.thin(playable, gap)
  prove every written in melody {
    if pan.has(written.grip.low) { playable.has(weighed(written, bar_ticks)) }
  }

  prove every played in notes { played == weighed(played, bar_ticks) }
  notes
}

// One more tick of length outweighs the strongest beat.
fn weighed(written: Note, bar_ticks: Int) -> Note {
  for_length = (written.end - written.start) * (rhythm.strongest + 1)
  Note { ..written, weight: for_length + rhythm.strength(written.start, bar_ticks) }
}
