import ./listen { loudest, strength }
import ./samples { sample }

// Records a song, and returns the file's samples.
fn recorded(song: Song, mix: Mix) -> List<F64> {
  var file = List<u8>()
  Studio(song, arrange.arrange(song)).record(mix, piece => file.extend(piece))
  expect file.le32(40) == u32(file.size - 44)
  List.filled_by(
    (file.size - 44) / 2,
    at => F64(i16.wrap(file.le16(44 + 2 * at) else panic("within the file"))) / 32767.0,
  )
}

test "clicks count a bar and the rest before a pickup, and then the tune is on time" {
  samples = recorded(sample("| r A4 |", ["beats: 2"]), :band)
  expect samples.size == 2 * 44_100 + 11_025
  for beat in samples[..66_150].chunks(22_050) {
    expect loudest(beat[..1000]) > 0.1 and loudest(beat[4000..]) == 0.0
  }

  expect samples[66_150] == 0.0 and loudest(samples[66_150..66_200]) > 0.05
  expect loudest(samples).is_near(0.9, 0.0001)
}

test "a player's own part stands out, and the others can still be heard" {
  // Each pan has one note, by which it can be told from the others.
  pans: List<Text> = ["bass pan: C2", "cello pan: E3", "second pan: G4", "lead pan: A5"]
  song = sample("| [C] A5 |", pans + ["beats: 1"])
  hertz = [880.0, 392.0, 164.81, 65.41]
  featured = each(Role.all)
  samples = recorded(song, :featuring(featured))[22_050..44_100]
  own = strength(samples, hertz[Int(featured)])
  for other in Role.all.filter(role => role != featured) {
    expect own / 30.0 < strength(samples, hertz[Int(other)]) < own / 2.5
  }
}

test "a song of rests is silent after its clicks" {
  expect loudest(recorded(sample("| r | r |", ["beats: 1"]), :band)[44_100..]) == 0.0
}

test "a song that no WAV file can hold is refused" {
  // Each bar lasts 48 seconds, and so does the count-in.
  slow: List<Text> = ["tempo: 20", "beats: 16"]
  longest = sample("| r:16 ".repeat(1013), slow)
  expect Studio(longest, arrange.arrange(longest)).length == 1014 * 48 * 44_100 + 11_025
  longer = sample("| r:16 ".repeat(1014), slow)
  expect Studio(longer, arrange.arrange(longer)) fails TooLong {}
}
