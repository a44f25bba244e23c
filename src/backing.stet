// Writes the accompanying parts, by giving pitches to their rhythms.
import ./chord { Chord }
import ./note { Grip, Note, in_order }
import ./pitch { Pitch, PitchClass }
import ./rhythm { Degree, Groove }
import ./tune { Span, spans_in_order }
import ./voicing { suits, suits_if_any }

// Every note is on the pan, and belongs to a chord that lasts for as long as the note does.
pub spec fn accompanies(notes: [Note], spans: [Span], pan: [Pitch]) -> Bool {
  every each in notes {
    any span in spans {
      span.start <= each.start and each.end <= span.end and suits(each.grip, pan, span.chord)
    }
  }
}

// What a player strikes during one chord, for each degree that the rhythm may ask for.
pub data Shape { root: Grip, third: Grip, fifth: Grip }

// An inner part strums the same notes for as long as the chord lasts.
pub fn Shape.strummed(grip: Grip) -> Shape { Shape { root: grip, third: grip, fifth: grip } }

fn Shape.grip(self, degree: Degree) -> Grip {
  match degree {
    :root => @root
    :third => @third
    :fifth => @fifth
  }
}

pub spec fn shape_suits(shape: Shape?, pan: [Pitch], chord: Chord) -> Bool {
  if shape is some(held) {
    suits(held.root, pan, chord) and suits(held.third, pan, chord) and suits(held.fifth, pan, chord)
  }
}

// The bass plays the chord's bass note as low as it can, and the third and the fifth that are
// nearest to it. If the pan lacks one, another note of the chord stands in. Returns none if it has
// none.
pub fn bass_shape(chord: Chord, pan: [Pitch]) -> Shape? {
  claim shape_suits(result, pan, chord)
  claim (result is none) == not pan.any(each => chord.has(each))

  notes = pan.filter(each => chord.has(each))
  root = try notes.min_by(each => (each % 12 != chord.bass, each % 12 != chord.tones[0], each))
  Shape {
    root: Grip.single(root),
    third: Grip.single(nearest(notes, chord.tones[1], root)),
    fifth: Grip.single(nearest(notes, chord.tones[2], root)),
  }
}

fn nearest(notes: [Pitch], tone: PitchClass, root: Pitch) -> Pitch {
  claim result == root or notes.has(result)

  notes.filter(each => each % 12 == tone).min_by(each => (each - root).abs()) else root
}

// Plays each span's shape in the groove's rhythm. A span with no shape is a rest.
pub fn part(
  spans: [Span],
  shapes: [Shape?],
  groove: Groove,
  pan: ProofOnly<[Pitch]>,
) -> List<Note> {
  require shapes.size == spans.size
  proved require spans_in_order(spans)
  proved require every at, span in spans { shape_suits(shapes[at], pan, span.chord) }
  claim in_order(result) and accompanies(result, spans, pan)

  var notes = List<Note>()
  for at, span in spans {
    invariant every each in notes { at > 0 and each.end <= spans[at - 1].end }

    shape = shapes[at] else continue
    notes += groove.hits(span).map(hit => Note {
      start: hit.start,
      end: hit.end,
      grip: shape.grip(hit.degree),
      weight: hit.weight,
    })
  }

  notes
}
