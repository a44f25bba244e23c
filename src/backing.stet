// Writes the accompanying parts, by giving pitches to their rhythms.
import ./chord { Chord }
import ./note { Grip, Note, in_order }
import ./pitch { Pitch, PitchClass }
import ./rhythm { Degree, Groove, Hit }
import ./song { Song }
import ./tune { Span, spans_in_order }
import ./voicing { suits }

// Every note is on the pan, and belongs to a chord that lasts for as long as the note does.
pub spec fn accompanies(notes: [Note], spans: [Span], pan: [Pitch]) -> Bool {
  every each in notes {
    any span in spans {
      span.start <= each.start and each.end <= span.end and suits(each.grip, pan, span.chord)
    }
  }
}

// What a player strikes during one chord, for each degree that the rhythm may ask for.
pub data Shape { root: Grip, third: Grip, fifth: Grip }

// An inner part strums the same notes for as long as the chord lasts.
pub fn Shape.strummed(grip: Grip) -> Shape {
  claim result.root == grip and result.third == grip and result.fifth == grip

  Shape { root: grip, third: grip, fifth: grip }
}

fn Shape.grip(self, degree: Degree) -> Grip {
  match degree {
    :root => @root
    :third => @third
    :fifth => @fifth
  }
}

pub spec fn shape_suits(shape: Shape?, pan: [Pitch], chord: Chord) -> Bool {
  if shape is some(held) {
    suits(held.root, pan, chord) and suits(held.third, pan, chord) and suits(held.fifth, pan, chord)
  }
}

// The bass plays the chord's bass note as low as it can, and the third and the fifth that are
// nearest to it. If the pan lacks one, another note of the chord stands in. Returns none if it has
// none.
pub fn bass_shape(chord: Chord, pan: [Pitch]) -> Shape? {
  claim shape_suits(result, pan, chord)
  claim (result is none) == not pan.any(each => chord.has(each))
  claim if result is some(shape) {
    every each in pan {
      if each % 12 == chord.bass {
        shape.root.low % 12 == chord.bass and shape.root.high <= each
      }
    }
  }

  notes = pan.filter(each => chord.has(each))
  root = try notes.min_by(each => (each % 12 != chord.bass, each % 12 != chord.tones[0], each))
  Shape {
    root: Grip.single(root),
    third: Grip.single(nearest(notes, chord.tones[1], root)),
    fifth: Grip.single(nearest(notes, chord.tones[2], root)),
  }
}

fn nearest(notes: [Pitch], tone: PitchClass, root: Pitch) -> Pitch {
  claim result == root or notes.has(result)

  notes.filter(each => each % 12 == tone).min_by(each => (each - root).abs()) else root
}

spec fn is_hit(each: Note, hit: Hit, shape: Shape) -> Bool {
  each.start == hit.start
    and each.end == hit.end
    and each.weight == hit.weight
    and each.grip == match hit.degree {
      :root => shape.root
      :third => shape.third
      :fifth => shape.fifth
    }
}

spec fn has_hits(notes: [Note], span: Span, shape: Shape?, groove: Groove) -> Bool {
  if shape is some(held) {
    groove.hits(span) returns _ and every hit in groove.hits(span) {
      any each in notes { is_hit(each, hit, held) }
    }
  }
}

spec fn is_in_rhythm(each: Note, span: Span, shape: Shape?, groove: Groove) -> Bool {
  shape is some(held)
    and groove.hits(span) returns _
    and any hit in groove.hits(span) { is_hit(each, hit, held) }
}

// The notes are all of the groove's hits, each on its own chord's shape, and nothing else.
pub spec fn is_in_full(notes: [Note], spans: [Span], shapes: [Shape?], groove: Groove) -> Bool {
  shapes.size == spans.size
    and every at, span in spans { has_hits(notes, span, shapes[at], groove) }
    and every each in notes {
      any at, span in spans { is_in_rhythm(each, span, shapes[at], groove) }
    }
}

// Plays each span's shape in the groove's rhythm. A span with no shape is a rest.
pub fn part(
  spans: [Span],
  shapes: [Shape?],
  groove: Groove,
  pan: ProofOnly<[Pitch]>,
) -> List<Note> {
  require shapes.size == spans.size
  proved require spans_in_order(spans)
  proved require every at, span in spans { shape_suits(shapes[at], pan, span.chord) }
  claim in_order(result) and accompanies(result, spans, pan)
  claim is_in_full(result, spans, shapes, groove)

  var notes = List<Note>()
  for at, span in spans {
    invariant every each in notes { at > 0 and each.end <= spans[at - 1].end }
    invariant every done in 0..at { has_hits(notes, spans[done], shapes[done], groove) }

    shape = shapes[at] else continue
    notes += groove.hits(span).map(hit => Note {
      start: hit.start,
      end: hit.end,
      grip: shape.grip(hit.degree),
      weight: hit.weight,
    })
  }

  notes
}

pub fn groove(song: Song, pattern: Str) -> Groove {
  Groove { pattern, bar_ticks: song.bar_ticks(), ending: ending(song) }
}

// The band holds its notes once the last bar, the last chord and the melody's last note have begun.
fn ending(song: Song) -> Int {
  last_bar = song.tune.length - song.bar_ticks()
  max(last_bar, max(song.tune.spans.last()?.start else 0, song.tune.melody.last()?.start else 0))
}
