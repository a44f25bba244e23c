// Mixes the parts into recordings: one of the band, and one that features each player.
import ./arrange { Arrangement }
import ./band { Role }
import ./note { ticks_per_beat }
import ./song { Song }
import ./tone
import ./track { Tones, Track, sample_at }
import ./wav { SampleCount }

pub type Mix = band | featuring(Role)

pub fn all_mixes() -> List<Mix> { [Mix.band] + Role.all.map(role => Mix.featuring(role)) }

pub fn Mix.file_name(self) -> Text {
  if self is :featuring(role) { "{role.name}.wav" } else { "band.wav" }
}

// The inner parts play two notes at a time, and belong behind the tune.
table band_level(role: Role) -> F64 {
  :lead   => 1.0
  :second => 0.35
  :cello  => 0.3
  :bass   => 0.6
}

// The others stay loud enough to play along with.
fn Mix.level(self, role: Role) -> F64 {
  :featuring(featured) = self else return band_level(role)
  if role == featured { 1.0 } else { 0.25 * band_level(role) }
}

// The loudest sample of a recording, as a share of the loudest that a WAV file can hold.
const full_volume = 0.9
const click_volume = 0.25
const block_size = 16_384

// The song is longer than a WAV file can be.
pub data TooLong {}

// A recording is the count-in, and then the tracks from sample `from` up to `to`.
pub type Studio {
  tracks: List<Track>,
  count_in: List<F64>,
  from: Int,
  to: Int,
  length: SampleCount,
}

pub fn Studio.new(song: Song, parts: Arrangement) -> Studio {
  claim if succeeds {
    result.tracks.size == 4 and every role: Role {
      result.tracks[Int(role)].plays(parts.part(role).strokes, song.tempo)
    }
  }

  var entry = song.bar_ticks()
  for role in Role.all {
    if parts.part(role).strokes.first() is some(first) { entry = min(entry, first.at) }
  }

  count_in = count_in_for(song, entry)
  from = sample_at(entry, song.tempo)
  to = sample_at(song.tune.length, song.tempo) + track.release
  length = SampleCount.of(count_in.size + to - from) else fail TooLong {}
  var tones: Tones = Map()
  tracks = Role.all.map(role => Track(parts.part(role).strokes, song.tempo, edit tones))
  Studio { tracks, count_in, from, to, length }
}

// A bar of clicks, so that a player can come in on time. If the song's first bar starts with a
// rest, they go on until the tick at which somebody enters.
fn count_in_for(song: Song, entry: Int) -> List<F64> {
  var samples = List<F64>()
  end = song.bar_ticks() + entry
  for tick in 0..end by ticks_per_beat {
    next = sample_at(min(tick + ticks_per_beat, end), song.tempo)
    samples += tone.click(tick % song.bar_ticks() == 0)
    samples.truncate(next)
    samples.grow_to(next, 0.0)
  }

  samples
}

fn Studio.each_block<E>(self, mix: Mix, use: fn([F64]) fails E) {
  for from in @from..@to by block_size {
    var block = List.filled(min(block_size, @to - from), 0.0)
    for role in Role.all { @tracks[Int(role)].add_to(edit block, from, mix.level(role)) }
    use(block)
  }
}

// Passes a WAV file to `add`, a piece at a time. It mixes twice, first to find how loud it may be.
pub fn Studio.record<E>(self, mix: Mix, add: fn([u8]) fails E) {
  var peak = 0.0
  @each_block(mix, block => {
    for sample in block { peak = max(peak, sample.abs()) }
  })

  gain = if peak > 0.0 { full_volume / peak } else { 1.0 }
  add(wav.header(@length))
  add(wav.encode(@count_in, click_volume))
  @each_block(mix, block => add(wav.encode(block, gain)))
}
