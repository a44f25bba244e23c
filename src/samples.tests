// Songs, pans and chords for the tests.
import ./band { Role }
import ./chord { Chord }
import ./pitch { Pitch }
import ./song { Song }

const usual_settings: List<Text> = [
  "tempo: 120",
  "lead pan: C4-E6",
  "lead player: advanced",
  "second pan: F#3-C#6",
  "second player: advanced",
  "cello pan: B2-Bb4",
  "cello player: advanced",
  "bass pan: C2-F3",
  "bass player: advanced",
]

pub const short_tune = "| [C] E5 G5 C5:2 | [G7] D5 B4 [C] C5:2 |"

// The text of a song with these bars, for a band of good players on full pans. `settings` add to
// the usual ones, and of two for the same thing, the later replaces the earlier.
pub fn song_text(bars: Str, settings: [Text] = []) -> Text {
  var lines = copy usual_settings
  for setting in settings {
    lines.retain(line => line.cut(':').0 != setting.cut(':').0)
    lines.push(setting)
  }

  lines.join("\n") + "\n{bars}\n"
}

// The settings for a band whose four unnamed players are all of one level.
pub fn band_of(level: Str) -> List<Text> { Role.all.map(role => "{role.name} player: {level}") }

pub fn sample(bars: Str, settings: [Text] = []) -> Song {
  song.parse(song_text(bars, settings)) catch e { panic("{e.message}") }
}

pub fn pan_of(notes: Str) -> List<Pitch> { band.parse_pan(notes) else panic("{notes} isn't a pan") }

pub fn chord_of(name: Str) -> Chord { chord.parse(name) else panic("{name} isn't a chord") }
