// Mixes the parts into recordings: one of the band, and one that features each player.
import ./arrangement { Arrangement, Part, unnamed_position }
import ./band { Role }
import ./note { ticks_per_beat }
import ./song { Song, Tempo }
import ./tone
import ./track { Tones, Track, sample_at }
import ./wav { SampleCount }

// How the song is laid out in time, at the tempo that it's recorded at. That may not be its own.
data Timing { tempo: Tempo, bar_ticks: Int, song_ticks: Int }

// The count-in is one bar, or two if a bar has one beat, since a single click gives no tempo.
fn Timing.count_in_ticks(self) -> Int { max(@bar_ticks, 2 * ticks_per_beat) }

// The sample at which every recording stops, counted from the song's first bar.
fn Timing.end(self) -> Int { sample_at(@song_ticks, @tempo) + track.release }

// One player in a recording. `track` is the position of their track, and of their part.
data Channel { track: Int, level: F64 }

// One recording. It has clicks up to the song's tick `entry`, and its channels from then on.
pub type Mix {
  pub readonly file_name: Text,
  channels: List<Channel>,
  entry: Int,
  length: SampleCount,
}

// The inner parts play two notes at a time, and belong behind the tune.
table band_level(role: Role) -> F64 {
  :lead   => 1.0
  :second => 0.35
  :cello  => 0.3
  :bass   => 0.6
}

// The named players in each role share half of its level.
fn whole_band(parts: [Part]) -> List<Channel> {
  sharers = Role.all.map(
    role => parts.count(part => part.player.role == role and part.player.name is not none)
  )
  List.filled_by(parts.size, at => {
    player = parts[at].player
    share = if player.name is none { 1.0 } else { 0.5 / F64(sharers[Int(player.role)]) }
    Channel { track: at, level: share * band_level(player.role) }
  })
}

// One player, with the unnamed players of the other roles, who stay loud enough to play along with.
fn featuring(featured: Int, own_role: Role) -> List<Channel> {
  Role.all.map(role => if role == own_role {
    Channel { track: featured, level: 1.0 }
  } else {
    Channel { track: unnamed_position(role), level: 0.25 * band_level(role) }
  })
}

// The loudest sample of a recording, as a share of the loudest that a WAV file can hold.
const full_volume = 0.9
const click_volume = 0.25
const block_size = 16_384

// The song is longer than a WAV file can be.
pub data TooLong {}

// The clicks go on until a player who's in this recording enters, or else to the last bar's end.
fn Mix.new(name: Str, take channels: List<Channel>, timing: Timing, parts: [Part]) -> Mix {
  var entry = timing.song_ticks
  for channel in channels {
    if parts[channel.track].strokes.first() is some(first) { entry = min(entry, first.at) }
  }

  clicks = sample_at(timing.count_in_ticks() + entry, timing.tempo)
  music = timing.end() - sample_at(entry, timing.tempo)
  length = SampleCount.of(clicks + music) else fail TooLong {}
  Mix { file_name: "{name}.wav", channels, entry, length }
}

// The tracks are in the order of `Arrangement.everyone`.
pub type Studio { pub readonly mixes: List<Mix>, tracks: List<Track>, timing: Timing }

// Records the parts at `tempo`, which their rolls have to be made for.
pub fn Studio.new(song: Song, parts: Arrangement, tempo: Tempo) -> Studio {
  claim if succeeds {
    result.tracks.size == parts.everyone().size
      and every at, part in parts.everyone() { result.tracks[at].plays(part.strokes, tempo) }
  }

  timing = Timing { tempo, bar_ticks: song.bar_ticks(), song_ticks: song.tune.length }
  players = parts.everyone()
  var mixes: List<Mix> = [Mix("band", whole_band(players), timing, players)]
  for at, part in players {
    mixes.push(Mix(part.player.label("-"), featuring(at, part.player.role), timing, players))
  }

  var tones: Tones = Map()
  tracks = players.map(part => Track(part.strokes, tempo, edit tones))
  Studio { mixes, tracks, timing }
}

// The clicks of the count-in, and of the song up to the mix's entry. That can be hours away, so
// they're passed on a beat at a time.
fn Studio.each_click<E>(self, mix: Mix, use: fn([F64]) fails E) {
  (high, low) = (tone.click(true), tone.click(false))
  tempo = @timing.tempo
  end = @timing.count_in_ticks() + mix.entry
  for tick in 0..end by ticks_per_beat {
    size = sample_at(min(tick + ticks_per_beat, end), tempo) - sample_at(tick, tempo)
    click = if tick % @timing.bar_ticks == 0 { high[..] } else { low[..] }
    use(click.first_items(size))
    if size > click.size { use(List.filled(size - click.size, 0.0)) }
  }
}

fn Studio.each_block<E>(self, mix: Mix, use: fn([F64]) fails E) {
  to = @timing.end()
  for from in sample_at(mix.entry, @timing.tempo)..to by block_size {
    var block = List.filled(min(block_size, to - from), 0.0)
    for channel in mix.channels {
      @tracks[channel.track].add_to(edit block, from, channel.level)
    }

    use(block)
  }
}

// Passes a WAV file to `add`, a piece at a time. It mixes twice, first to find how loud it may be.
pub fn Studio.record<E>(self, mix: Mix, add: fn([u8]) fails E) {
  var peak = 0.0
  @each_block(mix, block => {
    for sample in block { peak = max(peak, sample.abs()) }
  })

  gain = if peak > 0.0 { full_volume / peak } else { 1.0 }
  add(wav.header(mix.length))
  @each_click(mix, block => add(wav.encode(block, click_volume)))
  @each_block(mix, block => add(wav.encode(block, gain)))
}
