# Reviews

## 2027-01-07, at 339fb52
No bug was found.

### For the owner to decide
Each of these does what NOTES.md says, but could catch a leader out. The worst comes first.
1. **A practice tempo from 20 to 300 can be refused,** though the ticket allows them all. A calypso written
   at 80 with a beginner on the cello can't be recorded at 132: "too fast for cello, who can play their
   part at up to 120", exit 2. One named player stops everyone's recordings. The sample song records at 136,
   but not once it has `cello player Ben: 3`. Should it record them anyway, with a remark? This is NOTES.md's
   open question.
2. **Nobody is told when a practice tempo is too fast for the unnamed lead.** Give a beginner lead
   `| [C] C5:1/2 D5:1/2 E5:1/2 F5:1/2 G5:2 | C5:4 |`, with a held strum. With `tempo: 160` the leader is told
   that bar 1 is too fast. With `tempo: 100` and `--practice-tempo 160`, the only remark is "recorded at 160
   beats a minute", though the recording has 5.3 strokes a second for a player of 4. Should it warn?
3. **A folder can hold recordings that don't belong together.** Record at 126, record into the same folder
   at 60, and press Ctrl-C partway: band.wav and lead.wav were at 60, and the other six at 126. The pages
   don't show a practice tempo, and a run that's interrupted says nothing. A player who has left the song
   keeps their old page and recording too. Should a run replace all of its files or none?
4. **A page doesn't show an `[NC]` that's partway through a bar.** For beginners with a held strum,
   `| [C] C5 [NC] r:3 |` prints just as `| [C] C5:4 |` does, so the band isn't told to stop on beat 2,
   though the recordings do. The owner has accepted that only rolls show their lengths. Should a stop be shown?

The owner has already settled three other gaps, which are as they were: a leap after a chord that a pan
sits out, a waltz with one beat in a bar, and slow rolls. A practice tempo makes the last easier to meet:
an advanced player rolls 12 strokes a second at 30, and 6.2 at 31, and a player of 5 rolls 3.5 at 26.

### What was tried
- **A separate model,** on 2,000 generated songs, with all the strums and chord kinds, 1 to 16 beats, odd
  lengths, sparse pans and named players. Their practice tempos included each song's own, its fastest, and
  one more. The parts, pages, remarks and refusals all agreed exactly. So did each recording's length, clicks
  and up to 100 of its samples. The model's rules came from NOTES.md, but its strum patterns, tone and levels
  came from the code. Nobody listened to the recordings.
- **Odd text:** a byte-order mark, CR LF, CR alone, UTF-16, Latin-1, control characters in a title, repeat
  signs, the song twice over, bad lengths and names, and some twenty ways to write the practice tempo.
  Each was read rightly, or refused with a reason.
- **Files:** the song in the output folder under a page's name, or reached by a link or a pipe; links, a
  folder and a pipe in a recording's place; four runs at once at two tempos; and Ctrl-C. No song was
  overwritten, and no recording was left half written.
- **Size:** 4,056 bars at practice tempo 20 made five WAV files of 4.29 GB in 69 s, with the right sizes in
  their headers, and one more bar was refused. Forty named players on six minutes of music took 16 s, and
  1,200 chords on nine-octave pans took 6 s.

### What the claims permit
Two slips were tried in a scratch copy. Each left all 146 claims proved, and each failed a test.
- Leaving the bass out of `practice.all_but_lead`, so that a practice tempo could hurry them. The code and
  its claims share that list.
- Making `arrange.bass_shapes` give no notes for the song's opening chord. The code and the claims of
  `arrange` share that function, so the bass's rules are proved only for a chord by itself.
