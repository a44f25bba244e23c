# Reviews
The bug below has been fixed, and the owner has settled every question. NOTES.md has the rules as they stand.

## 2027-01-07, at 339fb52
No bug was found.

### For the owner to decide
Each of these does what NOTES.md says, but could catch a leader out. The worst comes first.
1. **A practice tempo from 20 to 300 can be refused,** though the ticket allows them all. A calypso written
   at 80 with a beginner on the cello can't be recorded at 132: "too fast for cello, who can play their
   part at up to 120", exit 2. One named player stops everyone's recordings. The sample song records at 136,
   but not once it has `cello player Ben: 3`. Should it record them anyway, with a remark? This is NOTES.md's
   open question.
2. **Nobody is told when a practice tempo is too fast for the unnamed lead.** Give a beginner lead
   `| [C] C5:1/2 D5:1/2 E5:1/2 F5:1/2 G5:2 | C5:4 |`, with a held strum. With `tempo: 160` the leader is told
   that bar 1 is too fast. With `tempo: 100` and `--practice-tempo 160`, the only remark is "recorded at 160
   beats a minute", though the recording has 5.3 strokes a second for a player of 4. Should it warn?
3. **A folder can hold recordings that don't belong together.** Record at 126, record into the same folder
   at 60, and press Ctrl-C partway: band.wav and lead.wav were at 60, and the other six at 126. The pages
   don't show a practice tempo, and a run that's interrupted says nothing. A player who has left the song
   keeps their old page and recording too. Should a run replace all of its files or none?
4. **A page doesn't show an `[NC]` that's partway through a bar.** For beginners with a held strum,
   `| [C] C5 [NC] r:3 |` prints just as `| [C] C5:4 |` does, so the band isn't told to stop on beat 2,
   though the recordings do. The owner has accepted that only rolls show their lengths. Should a stop be shown?

The owner has already settled three other gaps, which are as they were: a leap after a chord that a pan
sits out, a waltz with one beat in a bar, and slow rolls. A practice tempo makes the last easier to meet:
an advanced player rolls 12 strokes a second at 30, and 6.2 at 31, and a player of 5 rolls 3.5 at 26.

### What was tried
- **A separate model,** on 2,000 generated songs, with all the strums and chord kinds, 1 to 16 beats, odd
  lengths, sparse pans and named players. Their practice tempos included each song's own, its fastest, and
  one more. The parts, pages, remarks and refusals all agreed exactly. So did each recording's length, clicks
  and up to 100 of its samples. The model's rules came from NOTES.md, but its strum patterns, tone and levels
  came from the code. Nobody listened to the recordings.
- **Odd text:** a byte-order mark, CR LF, CR alone, UTF-16, Latin-1, control characters in a title, repeat
  signs, the song twice over, bad lengths and names, and some twenty ways to write the practice tempo.
  Each was read rightly, or refused with a reason.
- **Files:** the song in the output folder under a page's name, or reached by a link or a pipe; links, a
  folder and a pipe in a recording's place; four runs at once at two tempos; and Ctrl-C. No song was
  overwritten, and no recording was left half written.
- **Size:** 4,056 bars at practice tempo 20 made five WAV files of 4.29 GB in 69 s, with the right sizes in
  their headers, and one more bar was refused. Forty named players on six minutes of music took 16 s, and
  1,200 chords on nine-octave pans took 6 s.

### What the claims permit
Two slips were tried in a scratch copy. Each left all 146 claims proved, and each failed a test.
- Leaving the bass out of `practice.all_but_lead`, so that a practice tempo could hurry them. The code and
  its claims share that list.
- Making `arrange.bass_shapes` give no notes for the song's opening chord. The code and the claims of
  `arrange` share that function, so the bass's rules are proved only for a chord by itself.

## 2027-01-07, second review, at 2553a68
One small bug was found. It loses no data, and no part, page or recording was found to be wrong.

### Bug: a folder whose path ends in `/.` is refused
- **Input:** `tmp/main songs/saints.song out/.`, where `out` is an ordinary folder. `./.`, `../.` and
  `"$PWD/."` do the same, and a script gives the last when it joins `$PWD` to a folder of `.`.
- **Right answer:** the parts, the files in `out`, and exit 0, as README.md says of any folder. It's the
  same folder as `out/` and `out/./`, which both work, as `.` and `out/..` do.
- **What it did:** exit 3, with no parts printed and no file saved, though a missing folder is created.
  The message doesn't name the path:

      steelband: the recordings are incomplete: "(an invalid path, such as one with a name that's empty, . or .., or contains a slash)": the path or the operation is invalid

### For the owner to decide
The four questions above are still open. These are new, with the worst first. NOTES.md allows each.
1. **Nobody is told when the bass pan lacks a chord's root, and every named bass loses it too.** With
   `bass pan: D2 E2 G2 A2 B2` and a held strum, the bass plays E2 under each `[C]`, the last included, and
   there's no remark. So does a named bass with `bass pan Al: C2-F3`, who has the C. Should there be a remark?
2. **The clicks can leave a player with nothing to count by.** In `| r:4 | r:4 | r:3 G4 | [C] C5:4 |`,
   lead.wav has eight clicks and then seven beats of silence before the pickup. A named lead gets silence
   too, if their pan lacks the notes of an opening with no chords. With `beats: 1`, the count-in is one
   click, which gives no tempo. Should the clicks go on until somebody plays, and be at least two?
3. **A beginner's long notes are mostly under the band in their own slow recording.** They're struck once
   and die away, while the others roll. With a held strum written at 120, a chord to a bar and everyone
   else advanced, a beginner cello is louder than the rest of cello.wav for 44% of the time. That's 22%
   at practice tempo 60, and 7% at 20. Should the others be quieter there?
4. **A part can be changed with no remark, if its only change is a late stroke.** For beginners with a held
   strum at 126, `| [Csus4] F5:1/2 [C] E5:7/2 | [G7] D5:4 | [C] C5:4 |` has the band resolve on beat 2 and
   the melody on 1&, and standard error is empty. You asked that "thinned by" not count a late stroke.
   Should it get a remark of its own?

### What was tried
The first review's model took its tone and levels from the code, so this one compared runs with each other
and measured the saved sound. Still nobody has listened to it.
- **The same music written another way,** on 400 generated songs. Flats for sharps in the notes, each note
  split by a `~`, chords restated, and the lines and pans reordered changed no byte of any output.
  Transposing the song and its pans just transposed the parts. Removing a named player changed nobody
  else's files but band.wav. "It fits at tempo N" held at N and not at N + 1, for each N of 50 or more.
- **A practice tempo against a song written at that tempo,** on the 279 of those that had no "thinned" remark
  with players of 30. The recordings were the same byte for byte in 275. In the other four the parts
  themselves differed, by a late stroke, as in question 4.
- **The sound:** all 108 notes are within 0.1 cent of their pitch. Over a whole recording at 120, the
  featured player is 6 to 16 dB above the rest, in every strum, whether a beginner or advanced.
- **Paths and failures:** some forty odd paths, hard-linked and symlinked copies of a folder, one output
  linked to another, closed or full output streams, a limit on a file's size, and four signals in the
  middle of a save. No file was damaged. A signal leaves a hidden, partial file, which the next full run removed.
- **Pasted text:** no-break spaces, `♭`, `|]`, comments after bars and decimal lengths are each refused at
  their line. Accents, emoji and Persian in a title are kept.
- **Growth:** 250, 1,000 and 4,000 named players on two bars took 2, 6 and 20 s. Reading and arranging
  80,000 bars took 5 s and 580 MB. A class of thirty on 90 bars at practice tempo 20 took 23 s.
