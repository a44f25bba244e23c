// Songs for the tests.
import ./song { Song }

const usual_settings: List<Text> = [
  "tempo: 120",
  "lead pan: C4-E6",
  "lead player: advanced",
  "second pan: F#3-C#6",
  "second player: advanced",
  "cello pan: B2-Bb4",
  "cello player: advanced",
  "bass pan: C2-F3",
  "bass player: advanced",
]

// The text of a song with these bars, for a band of good players on full pans. `settings` add to
// the usual ones, or replace them.
pub fn song_text(bars: Str, settings: [Text] = []) -> Text {
  kept = usual_settings.filter(usual => not settings.any(own => own.cut(':').0 == usual.cut(':').0))
  (kept + settings).join("\n") + "\n{bars}\n"
}

pub fn sample(bars: Str, settings: [Text] = []) -> Song {
  song.parse(song_text(bars, settings)) catch e { panic("{e.message}") }
}
