// One part's sound. Any stretch of it can be made by itself, so a long song needs little memory.
import ./note { ticks_per_beat }
import ./pitch { Pitch }
import ./roll { Stroke }
import ./song { Tempo }
import ./tone
import ./wav { sample_rate }

pub fn sample_at(tick: Int, tempo: Tempo) -> Int {
  tick * 60 * sample_rate / (tempo * ticks_per_beat)
}

// A note rings on a little past its written end, but not so long that it blurs the next chord.
pub const release = sample_rate / 4

// A stick stops a note that's still ringing. Otherwise a roll's strokes could cancel each other.
const restrike = sample_rate / 200

// One pitch of one stroke. It sounds from `start`, and fades from `fade` to nothing at `stop`.
data Ring { pitch: Pitch, start: Int, fade: Int, stop: Int, gain: F64 }

// The sound of each pitch. One is slow to make and can take a megabyte, so the tracks share them.
pub type Tones = Map<Pitch, Frozen<List<F64>>>

// The rings are in order of their starts, and none lasts longer than `longest`.
pub type Track { rings: List<Ring>, tones: Tones, longest: Int }

fn force(stroke: Stroke) -> F64 {
  if stroke.is_repeat { 0.65 } else if stroke.at % ticks_per_beat == 0 { 1.0 } else { 0.85 }
}

// The ring is one of the stroke's notes, and starts on the stroke's sample.
spec fn is_from(ring: Ring, stroke: Stroke, tempo: Tempo) -> Bool {
  ring.start == stroke.at * 60 * 44_100 / (24 * tempo)
    and (ring.pitch == stroke.grip.low or ring.pitch == stroke.grip.high)
}

spec fn sounds(rings: [Ring], stroke: Stroke, pitch: Pitch, tempo: Tempo) -> Bool {
  any ring in rings { is_from(ring, stroke, tempo) and ring.pitch == pitch }
}

spec fn sounds_all(rings: [Ring], strokes: [Stroke], from: Int, tempo: Tempo) -> Bool {
  every at, stroke in strokes {
    if at >= from {
      sounds(rings, stroke, stroke.grip.low, tempo)
        and sounds(rings, stroke, stroke.grip.high, tempo)
    }
  }
}

spec fn sounds_only(rings: [Ring], strokes: [Stroke], tempo: Tempo) -> Bool {
  every ring in rings {
    any stroke in strokes { is_from(ring, stroke, tempo) }
  }
}

// Both sticks of every stroke start a ring, and nothing else does.
pub spec fn Track.plays(self, strokes: [Stroke], tempo: Tempo) -> Bool {
  sounds_all(@rings, strokes, 0, tempo) and sounds_only(@rings, strokes, tempo)
}

// Adds any tones that it makes to `made`.
pub fn Track.new(strokes: [Stroke], tempo: Tempo, edit made: Tones) -> Track {
  claim result.plays(strokes, tempo)

  var track = Track { rings: [], tones: Map(), longest: 0 }, next_start = Map<Pitch, Int>()
  for at, stroke in reverse strokes {
    invariant sounds_only(track.rings, strokes, tempo)

    start = sample_at(stroke.at, tempo)
    pitches = stroke.grip.pitches()
    for stick, pitch in pitches {
      invariant sounds_all(track.rings, strokes, at + 1, tempo)
      invariant every done in 0..stick { sounds(track.rings, stroke, pitches[done], tempo) }

      length = made.get_or_insert_by(pitch, () => Frozen.of(tone.pan(pitch))).value.size
      var fade = sample_at(stroke.end, tempo), stop = fade + release
      if next_start.get(pitch) is some(again) and again + restrike < stop {
        fade = min(fade, again)
        stop = again + restrike
      }

      stop = min(stop, start + length)
      track.rings.push(Ring { pitch, start, fade, stop, gain: force(stroke) })
      track.longest = max(track.longest, stop - start)
      next_start[pitch] = start
    }
  }

  track.rings.reverse()
  track.tones = made
  track
}

// Adds the track's sound to a block of samples, which begins at sample `from` of the song.
pub fn Track.add_to(self, edit block: [F64], from: Int, level: F64) {
  to = from + block.size
  first = @rings.partition_point(ring => ring.start + @longest <= from)
  after = @rings.partition_point(ring => ring.start < to)
  for ring in @rings[first..after] {
    samples = (@tones.get(ring.pitch) else panic("each ring's tone was made with it")).value
    for at in max(from, ring.start)..min(to, ring.stop) {
      left = if at <= ring.fade { 1.0 } else { F64(ring.stop - at) / F64(ring.stop - ring.fade) }
      block[at - from] += samples[at - ring.start] * ring.gain * level * left * left
    }
  }
}
