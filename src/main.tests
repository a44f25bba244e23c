// These tests run the real main on a simulated machine.
import server/scenarios {
  CommandResult, check_concurrent, main_host, read_file, read_file_bytes, run_command, write_file,
}
import ./band { Role }
import ./outputs { recording }
import ./samples { band_of, sample, song_text }

fn with_song(text: Str, scene: fn()) {
  scenarios.run(main, autostart: false, files: [("song", text)], scene)
}

const short_song = song_text("| [C] E5:1/2 G5:3/2 | [G7] D5:2 |", ["title: Short", "beats: 2"])

// Short, high notes are the quickest to record.
const tiny_band: List<Text> = [
  "tempo: 300", "beats: 1", "lead pan: E8 G8", "second pan: C8", "cello pan: G7", "bass pan: E7",
]

// What a run prints and saves.

test "prints each part, and saves five different recordings" with scenarios {
  sheet = """
    Short
    120 beats a minute, 2 in a bar, calypso strum

    LEAD
       1  C   E5 on 1, G5 on 1&
       2  G7  D5 on 1 (roll 2)

    SECOND
       1  C   C4+G4 on 1& 1a 2& 2a
       2  G7  D4+G4 on 1 (roll 2)

    CELLO
       1  C   E3+C4 on 1 1a 2&
       2  G7  F3+B3 on 1 (roll 2)

    BASS
       1  C   C2 on 1, G2 on 2
       2  G7  G2 on 1 (roll 2)

    """
  with_song(short_song, () => {
    expect run_command("song out") == CommandResult { stdout: sheet }
    files = ["band", "lead", "second", "cello", "bass"].filter_map(
      name => read_file_bytes("out/{name}.wav")
    )
    expect Set.of(files).size == 5
    expect files.all(
      file => file.starts_with("RIFF") and file.size == 44 + 2 * (3 * 44_100 + 11_025)
    )
  })
}

test "each file has the mix that it's named for" with scenarios {
  settings = tiny_band + ["cello player Ben: 1", "cello pan Ben: C8"]
  song = sample("| [C] G8 |", settings)
  with_song(song_text("| [C] G8 |", settings), () => {
    expect run_command("song out").exit_code == 0
    for name in ["band", "lead", "second", "cello", "cello-Ben", "bass"] {
      expect read_file_bytes("out/{name}.wav") == recording(song, "{name}.wav")
    }
  })
}

test "saves a page for each player" with scenarios {
  settings = tiny_band + ["cello player Ben: 1", "cello pan Ben: C8 D8"]
  with_song(song_text("| [C] G8 | E8 |", settings), () => {
    expect run_command("song out").exit_code == 0
    expect read_file("out/lead.txt") == """
      Untitled
      300 beats a minute, 1 in a bar, calypso strum

      LEAD
         1  C  G8 on 1
         2  C  E8 on 1

      Notes: E8 G8

      """
    expect read_file("out/cello-Ben.txt") == """
      Untitled
      300 beats a minute, 1 in a bar, calypso strum

      CELLO Ben
         1  C  rest
         2  C  C8 on 1

      Notes: C8

      """
    for (name, notes) in [("second", "C8"), ("cello", "G7"), ("bass", "E7")] {
      expect read_file("out/{name}.txt") is some(page) and page.ends_with("\nNotes: {notes}\n")
    }
  })
}

test "advice goes to standard error, and isn't a failure" with scenarios {
  with_song(song_text("| [D] D5:4 |", ["cello pan: C3"]), () => {
    result = run_command("song out")
    expect result.exit_code == 0
    expect result.stderr == "steelband: cello: rests during D, as the pan lacks the notes\n"
  })
}

test "a missed chord is reported after its player's thinning, and isn't a failure" with scenarios {
  settings: List<Text> = ["tempo: 126", "strum: held", "cello player: 4", "bass player: 4"]
  with_song(song_text("| [C] E5:7/2 [G7] D5:1/2 | [F] F5:4 | [C] C5:4 |", settings), () => {
    result = run_command("song out")
    expect result.exit_code == 0
    expect result.stderr == """
      steelband: cello: thinned by 1 stroke to suit the player
      steelband: cello: misses G7 in bar 1, as the player has no time
      steelband: bass: thinned by 1 stroke to suit the player
      steelband: bass: misses G7 in bar 1, as the player has no time

      """
  })
}

// The folder, and the files that are already in it.

test "a folder that ends in /. is made, and gets the files" with scenarios {
  settings = band_of("beginner") + ["title: Dot", "strum: held", "cello pan: B2-G4"]
  sheet = """
    Dot
    120 beats a minute, 4 in a bar, held strum

    LEAD
       1  C  C5 on 1

    SECOND
       1  C  C4+G4 on 1

    CELLO
       1  C  E3+G3 on 1

    BASS
       1  C  C2 on 1

    """
  with_song(song_text("| [C] C5:4 |", settings), () => {
    expect run_command("song out/.") == CommandResult { stdout: sheet }
    expect read_file_bytes("out/band.wav") is not none and read_file("out/lead.txt") is not none
  })
}

test "however a folder is spelled, it's made and filled, and the song isn't replaced"
    with scenarios {
  (start, plain) = each(("out", "out/"), ("./new/./out", "new/out/"), (".", ""))
  folder = start + each("", "/", "/.", "/./", "/./.", "//.")
  text = song_text("| G8 |", tiny_band)
  with_song(text, () => {
    expect run_command("song {folder}").exit_code == 0
    expect read_file_bytes("{plain}band.wav") == recording(song.parse(text), "band.wav")
    expect read_file("{plain}lead.txt") is some(page) and page.ends_with("\nNotes: G8\n")

    write_file("{plain}lead.txt", text)
    expect run_command("{plain}lead.txt {folder}")
      == CommandResult { exit_code: 2, stderr: "steelband: lead.txt would overwrite the song\n" }
    expect read_file("{plain}lead.txt") == text
  })
}

test "a folder that can't be made is reported" with scenarios {
  with_song(short_song, () => {
    write_file("taken", "")
    result = run_command("song taken")
    expect result.exit_code == 3 and result.stdout == ""
    expect result.stderr.starts_with("steelband: the recordings are incomplete: ")
  })
}

test "a recording or a page never replaces the song" with scenarios {
  name = each("bass.wav", "bass.txt", "cello-Ben.wav", "cello-Ben.txt")
  text = short_song + "cello player Ben: beginner\n"
  with_song("", () => {
    write_file("out/{name}", text)
    expect run_command("out/{name} out")
      == CommandResult { exit_code: 2, stderr: "steelband: {name} would overwrite the song\n" }
    expect read_file("out/{name}") == text and read_file_bytes("out/band.wav") is none
  })
}

test "a full disk leaves the old recordings whole" with scenarios {
  with_song(song_text("| [C] G8 |", tiny_band), () => {
    names = ["band", "lead", "second", "cello", "bass"]
    for name in names { write_file("out/{name}.wav", "the old {name}") }
    main_host().edit_disk(disk => { disk.free_bytes = 20_000 })
    result = run_command("song out")
    expect result.exit_code == 3 and result.stdout == ""
    expect result.stderr.starts_with("steelband: the recordings are incomplete: ")
    for name in names { expect read_file("out/{name}.wav") == "the old {name}" }
  })
}

test "a full disk leaves the old pages whole" with scenarios {
  // This title makes one page longer than all five recordings.
  settings = tiny_band + ["title: {"long".repeat(100_000)}"]
  with_song(song_text("| [C] G8 |", settings), () => {
    for role in Role.all { write_file("out/{role.name}.txt", "the old page") }
    main_host().edit_disk(disk => { disk.free_bytes = 400_000 })
    result = run_command("song out")
    expect result.exit_code == 3 and result.stdout == ""
    expect result.stderr.starts_with("steelband: the pages are incomplete: ")
    for role in Role.all { expect read_file("out/{role.name}.txt") == "the old page" }
  })
}

test "two runs into one folder act as if one ran after the other" with scenarios {
  set_time_limit(120s)
  brief: List<Text> = ["tempo: 300", "beats: 1"]
  with_song(song_text("| E6 |", brief), () => {
    write_file("other", song_text("| D6 |", brief))
    check_concurrent("song out", "other out")
  })
}

// Songs and commands that are refused.

test "a song with a mistake is refused" with scenarios {
  (text, message) = each(
    (song_text("| C5:3 |"), "song:10: the beats in bar 1 add up to 3, not 4"),
    (
      song_text("| [C] C5:4 |\n| [G7] D5:3 B4:1/2 |"),
      "song:11: the beats in bar 2 add up to 7/2, not 4",
    ),
    (song_text(""), "song: it has no bars"),
    (
      song_text("| [C] C5:4 |", ["lead player Ana: beginner", "bass player ana: beginner"]),
      "song:11: there's already a player named Ana, on line 10",
    ),
    (
      song_text("| [C] C5:4 |", ["cello player Ben: beginner", "second pan Ben: C4-C5"]),
      "song:11: this pan needs a line \"second player Ben:\"",
    ),
    (song_text("| B3 C5 F6 B3 |"), "song: the melody needs B3, F6, which the lead pan lacks"),
    (song_text("| [C] F6 B3 C5 B3 |"), "song: the melody needs B3, F6, which the lead pan lacks"),
    (
      song_text("| r:16 ".repeat(1014), ["tempo: 20", "beats: 16"]),
      "song: it's too long for a WAV file, which holds 13.5 hours",
    ),
  )
  with_song(text, () => {
    expect run_command("song out")
      == CommandResult { exit_code: 1, stderr: "steelband: {message}\n" }
    expect read_file_bytes("out/band.wav") is none and read_file("out/lead.txt") is none
  })
}

test "a missing song, and help" with scenarios {
  with_song("", () => {
    expect run_command("x out")
      == CommandResult { exit_code: 2, stderr: "steelband: \"x\": no such file or folder\n" }
    expect run_command("--help").stdout.contains("usage")
    expect run_command("--help").stdout.contains("--practice-tempo BPM")
  })
}

test "a wrong command is refused" with scenarios {
  with_song(short_song, () => {
    result = run_command(each("", "song", "song out extra", "song out --loud"))
    expect result.exit_code == 2 and result.stdout == "" and read_file_bytes("out/band.wav") is none
  })
}

// Practice tempos that are recorded.

// Nobody is thinned in this song, so it has the same parts at any tempo.
const rolled_bars = "| r [C] G8 | E8:2 |"

fn rolled_settings(tempo: Int) -> List<Text> {
  tiny_band + ["tempo: {tempo}", "beats: 2", "strum: held", "cello player Ben: 7"]
}

test "the clicks, notes and rolls are those of a song written at the practice tempo"
    with scenarios {
  (own, tempo) = each((300, 210), (200, 300))
  written = sample(rolled_bars, rolled_settings(tempo))
  with_song(song_text(rolled_bars, rolled_settings(own)), () => {
    result = run_command("song out --practice-tempo {tempo}")
    expect result.exit_code == 0 and result.stdout.starts_with("Untitled\n{own} beats a minute")
    expect result.stderr == """
      steelband: bass: has a stand-in for the root of C
      steelband: recorded at {tempo} beats a minute

      """
    for name in ["band", "lead", "second", "cello", "cello-Ben", "bass"] {
      expect read_file_bytes("out/{name}.wav") == recording(written, "{name}.wav")
    }
  })
}

test "a practice tempo that outruns the unnamed lead is recorded, with a remark" with scenarios {
  bars = "| [C] C5:1/2 D5:1/2 E5:1/2 F5:1/2 G5:2 | C5:4 |"
  settings =
    band_of("beginner") + ["title: Quick Run", "tempo: 100", "strum: held", "cello pan: B2-G4"]
  sheet = """
    Quick Run
    100 beats a minute, 4 in a bar, held strum

    LEAD
       1  C  C5 on 1, D5 on 1&, E5 on 2, F5 on 2&, G5 on 3
       2  C  C5 on 1

    SECOND
       1  C  C4+G4 on 1
       2  C  C4+G4 on 1

    CELLO
       1  C  E3+G3 on 1
       2  C  E3+G3 on 1

    BASS
       1  C  C2 on 1
       2  C  C2 on 1

    """
  remarks = """
    steelband: lead: at 160, the melody is too fast for the player in bar 1; it fits at tempo 120
    steelband: recorded at 160 beats a minute

    """
  with_song(song_text(bars, settings), () => {
    expect run_command("song out --practice-tempo 160")
      == CommandResult { stdout: sheet, stderr: remarks }
    expect read_file_bytes("out/lead.wav") is not none
  })
}

test "a lead who is too slow for any tempo gets both remarks" with scenarios {
  settings: List<Text> = ["title: Too Quick", "strum: held", "lead player: 1", "cello pan: B2-G4"]
  sheet = """
    Too Quick
    120 beats a minute, 4 in a bar, held strum

    LEAD
       1  C  C5 on 1, D5 on 1e, E5 on 1&
       2  C  G5 on 1, E5 on 2, C5 on 3

    SECOND
       1  C  C4+G4 on 1 (roll 4)
       2  C  C4+G4 on 1 (roll 2) 3 (roll 2)

    CELLO
       1  C  E3+G3 on 1 (roll 4)
       2  C  E3+G3 on 1 (roll 2) 3 (roll 2)

    BASS
       1  C  C2 on 1 (roll 4)
       2  C  C2 on 1 (roll 2) 3 (roll 2)

    """
  remarks = """
    steelband: lead: the melody is kept, but is too fast for the player in bars 1, 2; it needs a faster player
    steelband: lead: at 140, the melody is too fast for the player in bars 1, 2; it needs a faster player
    steelband: recorded at 140 beats a minute

    """
  with_song(song_text("| [C] C5:1/4 D5:1/4 E5:7/2 | G5 E5 C5:2 |", settings), () => {
    expect run_command("song out --practice-tempo 140")
      == CommandResult { stdout: sheet, stderr: remarks }
  })
}

test "whenever a recording is too fast for the unnamed lead, the leader is told" with scenarios {
  // Either player can just manage their melody at 240. The two tempos come in every order with it.
  (bars, speed) = each(("| E8:1/2 G8:1/2 |", 8), ("| E8:2/3 G8:1/3 |", 6))
  (own, tempo) = (each(220, 240, 241, 300), each(220, 240, 241, 300))
  trouble = "too fast for the player in bar 1; it fits at tempo 240"
  settings = tiny_band + ["tempo: {own}", "lead player: {speed}"]
  with_song(song_text(bars, settings), () => {
    result = run_command("song out --practice-tempo {tempo}")
    expect result.exit_code == 0
    if tempo > 240 { expect result.stderr.contains(trouble) }

    var remarks = ""
    if own > 240 {
      remarks.add("steelband: lead: the melody is kept, but is {trouble}\n")
    }

    if tempo > max(own, 240) {
      remarks.add("steelband: lead: at {tempo}, the melody is {trouble}\n")
    }

    expect result.stderr == remarks + "steelband: recorded at {tempo} beats a minute\n"
  })
}

// Practice tempos that are refused.

test "a practice tempo that can't be used is refused" with scenarios {
  (value, reason) = each(
    ("19", "must be 20 to 300"),
    ("301", "must be 20 to 300"),
    ("80.5", "has to be an integer"),
    ("slow", "has to be an integer"),
    ("", "needs a value after it: BPM"),
  )
  with_song(short_song, () => {
    expect run_command("song out --practice-tempo {value}") == CommandResult {
      exit_code: 2,
      stderr: "steelband: --practice-tempo {reason} (see --help)\n",
    }

    expect read_file_bytes("out/band.wav") is none and read_file("out/lead.txt") is none
  })
}

test "a practice tempo that's too fast for a player is refused" with scenarios {
  // The second's limit is 240, and Ben's and Eve's are 180.
  tempo = each(181, 300)
  settings: List<Text> = [
    "tempo: 132",
    "second player: 16",
    "cello player Ben: 4",
    "cello player Eve: 4",
  ]
  with_song(song_text("| [G] G4:4 | G4:4 |", settings), () => {
    expect run_command("song out --practice-tempo {tempo}") == CommandResult {
      exit_code: 2,
      stderr: "steelband: --practice-tempo {tempo} is too fast for cello Ben, "
        + "who can play their part at up to 180\n",
    }

    expect read_file_bytes("out/band.wav") is none and read_file("out/lead.txt") is none
  })
}

test "the limit on a recording's length goes by the practice tempo" with scenarios {
  // It's 13.5 hours at 20, and would just fit at 21.
  bars = "| r:16 ".repeat(1014)
  with_song(song_text(bars, ["tempo: 300", "beats: 16"]), () => {
    expect run_command("song out --practice-tempo 20") == CommandResult {
      exit_code: 1,
      stderr: "steelband: song: it's too long for a WAV file, which holds 13.5 hours\n",
    }

    expect read_file_bytes("out/band.wav") is none and read_file("out/lead.txt") is none

    // This run gets as far as the folder, which stops it from recording all those hours.
    write_file("slow", song_text(bars, ["tempo: 20", "beats: 16"]))
    write_file("taken", "")
    result = run_command("slow taken --practice-tempo 21")
    expect result.exit_code == 3
    expect result.stderr.starts_with("steelband: the recordings are incomplete: ")
  })
}
