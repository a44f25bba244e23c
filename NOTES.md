# Notes

## Open questions
None.

## Rules that must always hold
1. The unnamed lead plays my melody as I wrote it: the same notes, at the same times, for as long.
   A named lead plays only my melody's notes, at their written times and lengths.
2. Every accompanying note belongs to the chord of that moment.
3. Nobody is given a note that their pan lacks.
4. Nobody is given more than two notes at once.
5. Nobody has to play faster than they can, rolls included, unless it's my melody that asks it of
   the unnamed lead. A part that its player can manage isn't thinned.
6. An accompanying player misses a chord that their pan can play only if thinning took its strokes and
   there's no place for a late one, and I'm told of every one.
7. A late or tied note is of its own chord, ends with it or sooner, and never makes anyone play faster
   than they can. A part that needs no thinning has neither.
8. The unnamed players' inner parts move as little as they can while filling out the chords.
9. Each recording plays just the printed notes, in tune, and in time at the practice tempo if I give one,
   or else at the song's. A player can pick out their own part.
10. Adding, removing or changing a named player never changes another player's part, page or own
    recording.
11. A practice tempo never changes anyone's printed part or page.
12. With the song's own tempo as the practice tempo, every file is byte for byte what it is without one.
13. A page says to stop just where `[NC]` ends that accompanying player's note partway through a bar.
14. Every recording has a click on each beat before its first note, and at least two.
15. Whenever a recording is too fast for the unnamed lead, or a bass has a stand-in for a root, I'm told.

## Other rules
- A melody that's too fast for the unnamed lead is kept whole. The leader is told which bars are too
  fast, and what tempo would do.
- A melody note that the unnamed lead's pan lacks refuses the song, and the missing notes are named.
- Each unnamed inner pan plays one note, or two that are from a minor third to a major sixth apart.
  Between them they cover as much of the chord as they can: first its third, then its seventh or sixth,
  then a thirteenth, then a ninth, then the root, and the fifth last. Next they use as many sticks as
  they can, and then keep each of the cello's sticks from crossing above the same stick of the second's.
  Movement is least among the voicings that do all that.
- Movement is the semitones that all four sticks travel, over the whole song, before any thinning.
  It's counted across `[NC]`, but not across a chord that the pan sits out, so the pan may come back
  with a leap. A tie goes to the notes nearest a third of the way up each pan, starting with the first
  chord.
- The note after a slash belongs to the chord, but only the bass plays it if it's not otherwise in it.
- The unnamed bass starts each chord on the lowest root (or slash note) on its pan. If the pan lacks a
  note that the line wants, another note of the chord stands in.
- A bass, named or not, has a stand-in for a chord's root if their first note in it, before thinning,
  isn't the root (or the slash note, if there is one). That's their last remark. It lists each such chord
  once, as the song spells it, in order of first appearance. A chord that they miss can be among them, but
  not one that they sit out.
- A pan with no note to play in a chord rests during it.
- A strum starts again in each bar. A chord that falls between two strums is still struck once.
- With one beat in a bar, a strum that starts on beat 2 strikes each chord once, however many bars it
  lasts. That's the second's in a reggae, and both inner parts' in a waltz.
- The band stops strumming and holds its notes once the last bar, the last chord and the melody's last
  note have all begun.
- Two notes struck together count as one stroke. When two accompanying strokes are too close, the one
  that stays is the held ending, then the first of a chord, then the one on the stronger beat, and then
  the earlier. So of two chords' first strokes, the one on the stronger beat stays. A bar's first beat
  is the strongest, then any other beat, and then an `&`.
  A stroke is dropped only for one that stays, so none could be put back.
- When a chord's first stroke is thinned out, it's struck late, on the same notes. It goes on the
  earliest later beat or `&` that's inside the chord, is before any stroke of that chord which stayed,
  and isn't too close to the player's strokes on either side. It lasts until their next stroke or the
  chord's end, whichever is first. If there's no such place, it stays out.
- When a stroke stays thinned out, and the player's note before it is in the same chord, has the same
  pitches and lasts right up to it, the two are tied: that note goes on to where the dropped one would
  have ended. Several in a row can be tied on. A chord that's spelled another way is a new chord.
- A late or tied note is printed, rolled and recorded like any other of its length. "Thinned by N
  strokes" counts a tied stroke, but not a late one, which gets no remark.
- Which strokes survive thinning is decided first, and none of those moves or goes.
- Thinning comes after the voicing and the bass line are chosen, so a slow player may miss a whole
  chord, or the bass its root.
- Where a player has notes for a chord but no stroke in it, standard error says so, in one line straight
  after their "thinned" line. It lists each such chord in order, every time that it's missed, as the song
  spells it and with the bar where it starts. A chord that the pan sits out isn't among them.
- A note of two beats or more is rolled, in any part, at up to 12 strokes a second. That doesn't count
  as altering the melody. A player who can't make 5 strokes a second strikes it once and lets it ring.
- "Long" goes by beats and not seconds. A roll's strokes fall on 24ths of a beat, so it can be well under
  its player's speed.
- Only a roll shows its length in a part, though a note that's held over a bar line is marked, and so
  is one that `[NC]` stops partway through a bar.
- A stop is printed in the bar where it falls, as in `let ring, stop on 2`. A player who isn't told to
  stop doesn't have the same notes named again after the `NC`.
- A length has to be a whole number of 24ths of a beat.
- A `~` after a rest, or at the start of the song, is a rest.
- A setting applies to the whole song, even if it's written between two lines of bars.
- A part shows `NC` for a bar that has no chord at all, and where `[NC]` stops a chord partway through a
  bar. It doesn't show one before a bar's first chord.
- Parts name notes as pans are usually labeled (C# Eb F# Ab Bb), however the song spelled them.
- In a recording, a note fades for a quarter of a second after its written end.
- The first click of each bar is the higher. The last click is cut short if the first note comes before
  it has died away.
- Recordings are mono, 16-bit and 44.1 kHz. A song that's too long for a WAV file (13.5 hours), at the
  tempo that it's recorded at, is refused with exit code 1.
- A refused song writes nothing. Each recording and page is replaced whole or not at all, but a run that
  fails or is interrupted partway can leave some old ones beside the new. Two runs into one folder take
  turns. If any of the files would replace the song, none is written.
- A folder works the same however its path is spelled, so `out`, `out/` and `out/.` are all one.
- Nothing is removed from the folder, so the page and recording of a player who has left the song stay.

### Named players
- The four unnamed players are required, and the voicings and the bass line are chosen for them alone.
- A song is refused, at the line concerned, for a bad name, for a pan line with no player line of exactly
  that part and name, or for a player line that reuses a name, on any part and ignoring capitals. A pan
  line may come before its player line.
- A named second, cello or bass starts from their part before any thinning. A note that their pan lacks
  becomes its nearest octave on their pan, or else their pan's nearest note of the chord, and the lower
  wins a tie. If two notes end up other than a minor third to a major sixth apart, they play just the
  lower. The part is then thinned, struck late, tied and rolled for their own speed.
- Where the unnamed player sits a chord out, a named one plays their pan's lowest note of it, in the
  part's rhythm. They sit out only if their pan has none. For a bass, and nobody else, a slash note
  outside the chord counts as a note of it, here and in the rule above.
- A named lead leaves out the notes that their pan lacks, and the rest is thinned. Of two notes that are
  too close, the longer stays, then the one on the stronger beat, and then the earlier. A note's length
  includes its `~`s. A note is dropped only for one that stays, and nothing is struck late or tied.
- A named lead's lacking notes don't count as thinned. They're listed after their "thinned" line, once
  each, from low to high.
- Named players' parts and remarks follow their unnamed player's, in the order of their player lines.
- A named player's recording is their part's, with them in place of the unnamed player. Only `band.wav`
  has any other named player. There each part's named players share half of that part's level equally,
  and one who has nothing to play still has a share.
- A run's time grows only in step with the number of players.

### A practice tempo
- It's a whole number of beats a minute, from 20 to 300. Anything else is a wrong command.
- The song is arranged for its own tempo. Every recording plays those parts, and its clicks, at the
  practice tempo. The same notes are rolled, at the rate that they'd have in a song written at that tempo.
- The remarks are about the song's own tempo. After them comes "recorded at 80 beats a minute", even if
  that's the song's own tempo too.
- A tempo at which an accompanying or named player couldn't play their printed part is a wrong command
  too. The message names a player with the lowest limit, and that limit.
- The unnamed lead's melody never refuses a tempo. If it's too fast for them at a tempo above the song's
  own, that's said just before "recorded at", even if it has been said of the song's own tempo too. At a
  slower tempo that's still too fast, there's only the remark about the song's own.
