// Tells the band leader where the song asks more than a player or a pan can give.
import ./arrangement { Arrangement }
import ./pace
import ./pitch
import ./song { Song, Tempo }

pub fn remarks(song: Song, parts: Arrangement) -> List<Text> {
  var found = List<Text>()
  if hurried_melody(song, song.tempo) is some(trouble) {
    found.push("lead: the melody is kept, but is {trouble}")
  }

  for part in parts.in_printed_order() {
    who = part.player.label(" ")
    if part.dropped > 0 {
      found.push(
        "{who}: thinned by {part.dropped.with_noun("stroke", "strokes")} to suit the player"
      )
    }

    if not part.missed.is_empty() {
      chords = part.missed.map(span => "{span.chord.name} in bar {bar_number(song, span.start)}")
      found.push("{who}: misses {chords.join(", ")}, as the player has no time")
    }

    if not part.sat_out.is_empty() {
      found.push("{who}: rests during {part.sat_out.join(", ")}, as the pan lacks the notes")
    }

    if not part.left_out.is_empty() {
      names = part.left_out.map(pitch.name)
      found.push("{who}: leaves out {names.join(", ")}, as the pan lacks the notes")
    }

    if not part.rootless.is_empty() {
      found.push("{who}: has a stand-in for the root of {part.rootless.join(", ")}")
    }
  }

  found
}

// These follow the other remarks, which cover any tempo up to the song's own.
pub fn practice_remarks(song: Song, tempo: Tempo) -> List<Text> {
  var found = List<Text>()
  if tempo > song.tempo and hurried_melody(song, tempo) is some(trouble) {
    found.push("lead: at {tempo}, the melody is {trouble}")
  }

  found.push("recorded at {tempo} beats a minute")
  found
}

fn bar_number(song: Song, tick: Int) -> Int { tick / song.bar_ticks() + 1 }

// Says where the melody is too fast for the unnamed lead at this tempo, and what would do.
fn hurried_melody(song: Song, tempo: Tempo) -> Text? {
  claim (result is none)
    == pace.is_paced(song.tune.melody, pace.min_gap(tempo, song.player(:lead).speed))

  melody = song.tune.melody
  speed = song.player(:lead).speed
  var bars = List<Text>(), closest = pace.min_gap(tempo, speed)
  for at in 1..melody.size {
    gap = melody[at].start - melody[at - 1].start
    if gap < pace.min_gap(tempo, speed) {
      bars.push("{bar_number(song, melody[at].start)}")
      closest = min(closest, gap)
    }
  }

  if bars.is_empty() { return none }
  bars.dedup()
  place = if bars.size == 1 { "bar" } else { "bars" }
  remedy = match Tempo.of(pace.fastest_tempo(closest, speed)) {
    some(fitting) => "it fits at tempo {fitting}"
    none => "it needs a faster player"
  }

  "too fast for the player in {place} {bars.join(", ")}; {remedy}"
}
