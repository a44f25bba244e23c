# Notes

## Rules that must always hold
1. The unnamed lead plays my melody as I wrote it: the same notes, at the same times, for as long.
   A named lead plays only my melody's notes, at their written times and lengths. A roll doesn't count
   as altering it.
2. Every accompanying note, late and tied ones too, belongs to the chord of that moment and ends with it
   or sooner.
3. Nobody is given a note that their pan lacks, or more than two notes at once.
4. Nobody has to play faster than they can, rolls and late strokes included, unless it's my melody that
   asks it of the unnamed lead. A part that its player can manage has nothing thinned, late or tied.
5. An accompanying player misses a chord that their pan can play only if thinning took its strokes and
   there's no place for a late one.
6. I'm told of every missed chord, of a bass's stand-in for a root, and whenever a recording is too fast
   for the unnamed lead.
7. The unnamed players' inner parts move as little as they can while filling out the chords.
8. Each recording plays just the printed notes, in tune, and in time at the practice tempo if I give one,
   or else at the song's. A player can pick out their own part.
9. Every recording has a click on each beat before its first note, and at least two.
10. Adding, removing or changing a named player never changes another player's part, page or own
    recording.
11. A practice tempo never changes anyone's printed part or page. If it's the song's own tempo, every file
    is byte for byte what it is without one.
12. A page says to stop just where `[NC]` ends that accompanying player's note partway through a bar.

## Other rules

### The song file
- A setting applies to the whole song, even if it's written between two lines of bars.
- A length has to be a whole number of 24ths of a beat.
- A `~` after a rest, or at the start of the song, is a rest.
- A named pan needs a player line of exactly that part and name, before or after it. Without one, or with
  a bad or reused name, the song is refused at that line.

### Choosing the notes
- The note after a slash belongs to the chord, but only a bass plays it if it's not otherwise in it.
- A player sits a chord out only if their pan has no note of it that they may play.
- Each unnamed inner pan plays one note, or two that are from a minor third to a major sixth apart.
  Between them they cover as much of the chord as they can: first its third, then its seventh or sixth,
  then a thirteenth, then a ninth, then the root, and the fifth last. Next they use as many sticks as
  they can, and then keep each of the cello's sticks from crossing above the same stick of the second's.
  Movement is least among the voicings that do all that.
- Movement is the semitones that all four sticks travel, over the whole song, before any thinning.
  It's counted across `[NC]`, but not across a chord that the pan sits out, so the pan may come back
  with a leap. A tie goes to the notes nearest a third of the way up each pan, starting with the first
  chord.
- The unnamed bass starts each chord on the lowest root (or slash note) on its pan. If the pan lacks a
  note that the line wants, another note of the chord stands in.
- A named second, cello or bass starts from their part before any thinning. A note that their pan lacks
  becomes its nearest octave on their pan, or else their pan's nearest note of the chord, and the lower
  wins a tie. If two notes end up other than a minor third to a major sixth apart, they play just the
  lower. Where the unnamed player sits out, they play their pan's lowest note of the chord, in the part's
  rhythm.

### Rhythm and thinning
- A strum starts again in each bar, and a chord that falls between two strums is still struck once. So
  with one beat in a bar, a strum that starts on beat 2 strikes each chord once, however long it lasts.
  That's the second's in a reggae, and both inner parts' in a waltz.
- The band stops strumming and holds its notes once the last bar, the last chord and the melody's last
  note have all begun.
- Thinning comes after the notes are chosen, so it can cost a bass its root. Two notes struck together are
  one stroke, and a stroke is dropped only for one that's too close and stays. In an accompanying part,
  the held ending ranks first, and then a chord's first stroke. For a named lead, once the notes that their
  pan lacks are out, the longer note ranks first, `~`s included. After that, the stronger beat wins and then
  the earlier. A bar's first beat is the strongest, then any other beat, and then an `&`.
- An accompanying player whose first stroke in a chord is thinned out strikes it late, on the same notes,
  and no stroke that stayed moves or goes for it. It goes on the earliest later beat or `&` that's inside
  the chord, is before any stroke of that chord which stayed, and isn't too close to their strokes on
  either side. It lasts until their next stroke or the chord's end. With no such place it stays out, and if
  none of the chord's strokes stayed, they miss the chord.
- When an accompanying stroke stays out, and the player's note before it is in the same chord, has the same
  pitches and lasts right up to it, the two are tied: that note goes on to where the dropped one would
  have ended. Several in a row can be tied on, and a chord that's spelled another way is a new chord. A
  late or tied note is printed, rolled and recorded like any other of its length.
- A roll's strokes fall on 24ths of a beat, so it can be well under its player's speed.

### The printed parts
- Notes are named as pans are usually labeled (C# Eb F# Ab Bb), however the song spelled them.
- A bar with no chord at all shows `NC`, but there's none before a bar's first chord.
- A stop is printed in the bar where it falls, as in `let ring, stop on 2`. A player who isn't told to
  stop doesn't have the same notes named again after the `NC`.
- A part's named players are printed, and get their remarks, in the order of their player lines.

### The remarks
- A player's remarks come in this order: thinned, misses, rests during or leaves out, and stand-in. Chords
  are named as the song spells them.
- "Thinned by N strokes" counts a tied stroke. It doesn't count a late one, which gets no remark, or the
  notes that a named lead's pan lacks, which are listed once each, from low to high.
- A missed chord is listed every time, in order, with the bar where it starts.
- A bass, named or not, has a stand-in for a chord's root if their first note in it, before thinning,
  isn't the root (or the slash note, if there is one). Each such chord is listed once, in order of first
  appearance, even if it's missed. A chord that's sat out is neither missed nor given a stand-in.
- A practice tempo gets its "recorded at" even if it's the song's own. If it's faster and too fast for the
  unnamed lead, that's said even if it has been said of the song's own tempo too. At a slower one that's
  still too fast, there's only the remark about the song's own.

### The recordings and files
- Recordings are mono, 16-bit and 44.1 kHz. A song that's too long for a WAV file (13.5 hours), at the
  tempo that it's recorded at, is refused.
- A note fades for a quarter of a second after its written end.
- The first click of each bar is the higher. The last click is cut short if the first note comes before
  it has died away.
- In `band.wav`, each part's named players share half of that part's level equally, and one who has
  nothing to play still has a share.
- A run that fails or is interrupted partway can leave some old files beside the new. If any of the files
  would replace the song, none is written.
- A folder works the same however its path is spelled, so `out`, `out/` and `out/.` are all one.
- Nothing is removed from the folder, so the page and recording of a player who has left the song stay.
