// steelband SONG FOLDER [--practice-tempo BPM]
//
// Arranges a song for four steel pans, saves its recordings and pages in the folder, and prints the
// parts.
import cli
import io
import system
import ./advice
import ./arrange { Unplayable }
import ./pitch
import ./practice { TooFast }
import ./sheet { Page }
import ./song { BadSong, Tempo }
import ./studio { Studio, TooLong }

// Arranges a melody and its chords for a steel band, records it, and prints the parts.
data Options {
  song: cli.File,          // the tune, its chords and the band
  folder: cli.File,        // where to save the recordings and the players' pages
  practice_tempo: Tempo?,  // record the same parts at this many beats a minute
}

Options is cli.Cli {
  song as "SONG", folder as "FOLDER", practice_tempo as "--practice-tempo BPM"
}

// Why a run stopped: its exit code, and a message for the user.
data Stop { code: u8, message: Text }

const song_refused: u8 = 1
const cannot_start: u8 = 2
const output_lost: u8 = 3

fn run(options: Options) {
  // A refused song writes nothing.
  claim never uses files except [io.read_text, save_files]
  claim if fails Stop { code: 1, .. } { save_files never called }

  // The parts and pages are of the song as it was read, and as it was arranged for its own tempo.
  claim before sheet.write(written, printed) {
    song.parse returned written and arrange.arrange(written) returned printed
  }

  claim before sheet.pages(written, printed) {
    song.parse returned written and arrange.arrange(written) returned printed
  }

  // The recordings are of those parts, at the practice tempo if there is one. At the song's own
  // tempo, they're made from just what they'd be made from without one.
  claim before Studio.new(recorded, heard, recorded_tempo) {
    any arrange.arrange(written) returned printed {
      recorded == written
        and recorded_tempo == (options.practice_tempo else written.tempo)
        and practice.at_tempo(printed, recorded_tempo) returned heard
        and if recorded_tempo == written.tempo { heard == printed }
    }
  }

  // Only a tempo above the song's own can be too fast.
  claim not (practice.at_tempo failed TooFast) or any song.parse returned written {
    options.practice_tempo is some(chosen) and chosen > written.tempo
  }

  file = options.song.text()
  text = io.read_text(options.song.path()) catch e {
    fail Stop { code: cannot_start, message: "{e}" }
  }

  given = song.parse(text) catch BadSong { line, message } {
    place = if line is some(number) { "{file}:{number}" } else { "{file}" }
    fail Stop { code: song_refused, message: "{place}: {message}" }
  }

  parts = arrange.arrange(given) catch Unplayable { missing } {
    names = missing.map(pitch.name).join(", ")
    fail Stop {
      code: song_refused,
      message: "{file}: the melody needs {names}, which the lead pan lacks",
    }
  }

  // Only the recordings go by this tempo.
  tempo = options.practice_tempo else given.tempo
  played = practice.at_tempo(parts, tempo) catch TooFast { player, limit } {
    fail Stop {
      code: cannot_start,
      message: "--practice-tempo {tempo} is too fast for {player.label(" ")}, "
        + "who can play their part at up to {limit}",
    }
  }

  recorder = Studio(given, played, tempo) catch TooLong {} {
    fail Stop {
      code: song_refused,
      message: "{file}: it's too long for a WAV file, which holds 13.5 hours",
    }
  }

  // This comes before the printing, since a closed pipe ends the program.
  save_files(recorder, sheet.pages(given, parts), options) catch io.Error(e) {
    fail Stop { code: output_lost, message: "the recordings are incomplete: {e.text()}" }
  }

  var remarks = advice.remarks(given, parts)
  if options.practice_tempo is not none { remarks += advice.practice_remarks(given, tempo) }
  for remark in remarks { io.print_error("steelband: {remark}") }

  io.with_stdout(add => add(sheet.write(given, parts))) catch e {
    fail Stop { code: output_lost, message: "the printed parts are incomplete: {e.text()}" }
  }
}

fn save_files(recorder: Studio, pages: [Page], options: Options) {
  // Only `save_with` writes a file, and it replaces one whole or not at all.
  claim never uses files except [io.make_folders, io.lock, io.is_same_file, io.save_with]
  claim never (fails Stop { code: 1, .. })

  // This isn't a Path, since one that ends in "/." is invalid once it has the lock's slash.
  folder = options.folder.setting()
  io.make_folders("{folder}")
  _lock = io.lock("{folder}/")  // Two runs at once mustn't leave some files from each.
  for name in recorder.mixes.map(mix => mix.file_name) + pages.map(page => page.file_name) {
    if io.is_same_file(options.song.path(), "{folder}/{name}") {
      fail Stop { code: cannot_start, message: "{name} would overwrite the song" }
    }
  }

  for mix in recorder.mixes {
    io.save_with("{folder}/{mix.file_name}", add => recorder.record(mix, add))
  }

  for page in pages {
    io.save_with("{folder}/{page.file_name}", add => add(page.text)) catch e {
      fail Stop { code: output_lost, message: "the pages are incomplete: {e.text()}" }
    }
  }
}

fn main() -> u8 {
  options = cli.read<Options>("steelband") catch e { return cli.report(e) }
  run(options) catch stop {
    return io.report(stop.code, "steelband: {system.unquoted_line(stop.message)}")
  }

  0
}
