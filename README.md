# Parts for a Steel Band

Give it a tune, its chords, the notes on each pan and how fast each player is. It gives the melody to
the lead, chooses smooth inner parts for the second and cello pans, adds a bass line and a strum,
rolls the long notes, and thins whatever is too fast for its player.

    stet build
    tmp/main songs/saints.song out/saints

That prints everyone's part, and saves recordings and pages in the folder, replacing any of the same names.
`band.wav` has everyone in balance, and `lead.wav`, `second.wav`, `cello.wav` and `bass.wav` each bring
one player forward. They all begin with a bar of clicks, or two bars with `beats: 1`. The clicks go on
until somebody who's in that recording plays, or to the last bar's end if nobody does. Each player also gets
a page, such as `cello.txt`, with the title, their part, and a last line that lists the notes to mark on
their pan.

## Writing a song
```
# A line that starts with # is a comment.
title: First Tune
tempo: 112
beats: 4
strum: calypso

lead pan: C4-E6
lead player: advanced
second pan: F#3-C#6
second player: beginner
cello pan: C3 D3 E3 F3 G3 A3 B3 C4-G4
cello player: intermediate
bass pan: C2-F3
bass player: 3

| r:3 G4 | [C] E5 E5:1/2 G5:1/2 C5:2 |
| [F] ~ A4 [G7] B4:3/2 D5:1/2 | [C] C5:4 |
```
| Setting | Value |
|-|-|
| `title` | Optional. |
| `tempo` | Beats a minute, from 20 to 300. |
| `beats` | Beats in a bar, from 1 to 16. It's 4 if you leave it out. |
| `strum` | `calypso` (if you leave it out), `reggae`, `waltz` or `held`. |
| `… pan` | The notes that the pan has, from C0 to B8. C4 is middle C, and `C4-G4` is every semitone from one to the other. |
| `… player` | The most strokes that they can make in a second, from 1 to 30, or `beginner` (4), `intermediate` (7) or `advanced` (12). |

A line of bars starts with `|`. Every bar has to be full, so put a rest before a pickup, and in a silent
bar. `||` is the same as `|`.
- `F#4` or `Bb4` is a note of one beat. Add a length for any other, as in `C5:2`, `C5:3/2` or `C5:1/3`.
- `r` is a rest, and `~` holds the last note on, over a bar line or a change of chord. They take lengths too.
- `[G7]` is the chord from there on, `[C/E]` names its bass note, and `[NC]` stops the accompaniment.
  After the root can come `m dim aug sus2 sus4 6 m6 7 maj7 m7 mmaj7 m7b5 dim7 7#5 7sus4 add9 9 maj9 m9 7b9 7#9 13`.

## Adding a class
The four unnamed players are always needed, and the harmony is chosen for them alone. Add any number of
named players, to any part:
```
lead player Ana: beginner
cello player Ben: beginner
cello pan Ben: G3 A3 C4 D4 E4
```
A name is 1 to 20 of A-Z, a-z, digits and hyphens. No two may be the same, even on different parts or
with different capitals. A player with no pan line has their part's pan.

A named second, cello or bass plays their part on the nearest notes that their own pan has, thinned for
their own speed. A named lead plays as much of the melody as their pan and speed allow, and keeps the
longer notes. Ben is printed as `CELLO Ben`, after the unnamed cello, and gets `cello-Ben.txt` and
`cello-Ben.wav`, where he takes the unnamed cello's place. He's in `band.wav` too, and changes nobody
else's part, page or own recording.

## Practicing at another tempo
    tmp/main songs/saints.song out/saints-80 --practice-tempo 80

That records the same parts, and their clicks, at 80 beats a minute. It takes a whole number from 20 to
300. The song is still arranged for its own tempo, so the printed parts, the pages and the remarks don't
change, but for a last remark that gives the tempo. The same notes are rolled, as fast as they would be in
a song written at 80. The files have their usual names, so use a folder for each tempo.

A tempo above the song's own is refused, as a wrong command, if an accompanying or named player couldn't
play their part that fast. The message says who, and the fastest tempo that will do. If it's only the
unnamed lead who couldn't, the recordings are made, and there's one more remark before the last:

    steelband: lead: at 160, the melody is too fast for the player in bar 1; it fits at tempo 120

## Reading a part
Each line has a bar's number, its chords, and the counts on which to strike, where a beat is counted
`1 1e 1& 1a`, and a triplet `1 1+1/3 1+2/3`. This is the lead's part in the song above, where
`(roll 3)` means to roll for three beats:

       1  NC    G4 on 4
       2  C     E5 on 1 2, G5 on 2&, C5 on 3 (roll 3)
       3  F G7  keep rolling, A4 on 2, B4 on 3, D5 on 4&
       4  C     C5 on 1 (roll 4)

Where `[NC]` stops a chord partway through a bar, everyone's chords show it, as in `F NC G7`. A second,
cello or bass whose note lasts right up to it is told to stop, as in `C4+G4 on 1, stop on 2, C4+G4 on 3`.

When thinning takes a chord's first stroke, an accompanying player strikes it late if there's time. When
it takes a stroke that would only have repeated the note just before, that note rings on in its place.

Standard error says which parts were thinned, which chords a player still misses, which a pan has to sit
out, which a bass starts on a stand-in for the root, which notes a named lead's pan lacks, and where the
melody is too fast for the unnamed lead. The exit code is 1 if the song is refused, 2 if the command is
wrong or the song's file can't be read or would be overwritten, and 3 if output couldn't be written.

## What's proved, and what's tested
The proofs start once the song has been read. These hold for every song:
- The unnamed lead's notes are exactly the melody's. If their pan lacks one, the song is refused.
- A named lead plays only the melody's notes, at their written times and lengths. A note that their pan
  has is dropped only if it's too close to one that stays. The longer note wins, then the one on the
  stronger beat, and then the earlier. Which beats are the stronger is only tested.
- Every accompanying note belongs to the current chord, and is written to end with that chord or sooner.
- Nobody is given a note that their pan lacks, or more than two notes at once.
- Every written note is struck when it starts. It's rolled just if it lasts two beats or more and its
  player can make 5 strokes a second, and a roll strikes only its own notes, within its own time.
- No accompanying or named player has to strike faster than their speed, even in a roll. Nor does the
  unnamed lead, except from one note of the melody to the next.
- Each accompanying part follows its strum's rhythm, and is left whole if its player can manage it. A
  stroke is dropped only if it's too close, for that player, to one that stays and ranks ahead of it. The
  only other changes are the late strokes and ties below. The rhythms themselves, where the ending falls
  and how strokes are ranked are only tested.
- A chord whose first stroke is thinned out is struck late, on the same notes, on the earliest later beat
  or `&` that has time for it before any of its strokes that stayed. That note lasts until the next stroke
  or the chord's end.
- A note that stays is tied through the dropped strokes that follow straight on, with the same pitches and
  in the same chord, and no further.
- An accompanying player misses a chord that they have notes for only if every beat and `&` in it, after
  its first written stroke, is too close to another of their strokes. The list of missed chords has just
  those that they have notes for and never strike, in order. Putting it into words is only tested.
- A bass's list of stand-ins has just the chords whose first note in their part, before thinning, isn't the
  root (or slash note), and nobody else has one. Its order, that no chord is in it twice, and putting it
  into words are only tested.

These are proved for every practice tempo:
- The printed parts and the pages are made from the song as it was read, arranged for its own tempo.
- The recordings are made from those same notes, at the practice tempo. They're rolled as they would be
  in a song written at that tempo, and no roll is too fast for its player.
- No accompanying or named player has to strike faster than their speed: a tempo is refused as too fast
  just when one of them couldn't keep up with their part. This is proved for each player who's checked,
  but that nobody is left out of the check is only tested. So are the player and the limit that the
  message names.
- The song's own tempo, or a slower one, is never refused as too fast.
- The check on the unnamed lead finds the melody too fast at a tempo just when two of its notes are too
  close for them. Which tempos are checked, and the remark's bars and ending, are only tested.
- At the song's own tempo, the recordings are made from the same song and strokes as without the option.
  That the files are then the same byte for byte is only tested.

These are proved of the notes that are chosen for each chord. Thinning comes afterward, and can still cost
a slow player a whole chord, as above.
- The unnamed second and cello each play one note of the chord, or two from a third to a sixth apart. One
  sits a chord out only if their pan has none of its notes (a slash note aside).
- Together they fill out each chord as well as their pans allow, and no other way of doing that moves less
  over the whole song. A move across a chord that the pan sits out isn't counted. What counts as filling a
  chord out best (the third first, and so on) is only tested.
- The unnamed bass sits a chord out only if its pan has none of the chord's notes. For the root, it plays
  the lowest root (or slash note) on its pan, if there is one. Both rules are proved for any one chord, but
  that they're applied to every chord of the song is only tested. So is which other notes of the chord it
  plays.
- A named second, cello or bass plays the unnamed player's notes, each at its nearest octave on their own
  pan. If there's none, they play their pan's nearest note of the chord. The lower note wins a tie. If two
  notes don't end up from a third to a sixth apart, they play just the lower.
- Where the unnamed player sits out, a named one plays their pan's lowest note of the chord. They sit out
  only if it has none. Only a bass plays a slash note that's outside the chord.

What the players are given is only partly proved:
- **The printed parts.** The list that's made for each bar has just the part's notes in that bar, in
  order, and any that's held into it, and marks as rolled just those that are. It marks a stop on just
  those that last right up to an `[NC]` partway through that bar, and on none of a lead's. The list for a
  page's "Notes" line has just the part's notes, and a named lead's "leaves out" list just the melody's
  notes that their pan lacks, once each and from low to high. Each bar's chords, and putting the lists into
  words and onto the page, are only tested, by reading back the printed parts of generated songs and the
  pages of a class of thirty.
- **The recordings.** Each player's track starts a sound for both sticks of every stroke, rolls
  included, on the right note and sample, and for nothing else. The sounds themselves, their tuning and
  fading, the clicks and the mix are only tested. Those tests listen for all four players and their
  rolls in each of the five mixes, and a script finds each printed note of the sample song in its
  player's recording, at its own tempo and a slower one. Others check who is in a named player's
  recording and in the band's, and how loud.
- **The files.** A refused song writes nothing, and a recording or a page is only written by a call that
  replaces a file whole. That each file has the right mix or page, that none replaces the song, and that
  two runs take turns, is only tested.

That a named player never changes another's part, page or own recording is only tested: the parts and
pages on generated classes, and the recordings byte for byte on two songs. So are the order in which
players are printed, and that a run's time grows in step with their number.

Also only tested: reading the song file and the options, the limit on a recording's length, which notes a
chord's name means, how a tie between voicings is settled, the exact speed and length of a roll, and the
other remarks. That no sample clips is checked on every run.
