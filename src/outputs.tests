// What the program makes of a song, for the tests.
import ./advice
import ./arrange
import ./arrangement { Part }
import ./sheet
import ./song { Song }
import ./studio { Studio }

pub fn printed(song: Song) -> Text { sheet.write(song, arrange.arrange(song)) }

// What's printed, split into the title and then each player's part.
pub fn sections(song: Song) -> List<Text> {
  printed(song).trim_end().split_text("\n\n").map(text => copy text)
}

// The printed parts from the second's on, for a song with no named lead.
pub fn accompaniment(song: Song) -> Text { sections(song)[2..].join("\n\n") + "\n" }

// The bars of a player such as "bass" or "bass-Al", which their page and the printed parts agree
// on.
pub fn bar_lines(song: Song, player: Str) -> List<Text> {
  pages = sheet.pages(song, arrange.arrange(song))
  at = pages.find_where(page => page.file_name == "{player}.txt") else panic("{player} has no page")
  lines = pages[at].text.lines()[4..4 + song.bar_count()].map(line => copy line)
  expect sections(song)[1 + at].lines()[1..].map(line => copy line) == lines
  lines
}

pub fn remarks_on(song: Song) -> List<Text> { advice.remarks(song, arrange.arrange(song)) }

pub fn recording(song: Song, file_name: Str) -> List<u8> {
  recorder = Studio(song, arrange.arrange(song), song.tempo)
  mix = recorder.mixes.first_where(each => each.file_name == file_name)
    else panic("there's no {file_name}")
  var file = List<u8>()
  recorder.record(mix, piece => file.extend(piece))
  file
}

// The ticks on which a part's notes start.
pub fn starts(part: Part) -> List<Int> { part.notes.map(each => each.start) }
