# Parts for a Steel Band

This program arranges a tune for a school steel band. The band leader writes down the melody, its chords,
the notes on each pan and how fast each player is. The program gives the melody to the lead pan, chooses
smooth inner parts for the second and cello pans, adds a bass line and a strum, and rolls the long notes.
It thins an accompanying part that's too fast for its player, by dropping strokes. It then prints
everyone's part, and saves recordings for them to practice with.

## Arranging a song
Run these in the project's folder. The first builds the program, and the second arranges the sample song.

    stet build
    tmp/main songs/saints.song out/saints

It prints a remark for the leader, and then all four parts. The lines marked `...` are left out here.

    steelband: bass: thinned by 21 strokes to suit the player
    When the Saints Go Marching In
    126 beats a minute, 4 in a bar, calypso strum

    LEAD
       1  NC      C5 on 3&, E5 on 4, F5 on 4&
       2  C       G5 on 1 (roll 5/2), C5 on 3&, E5 on 4, F5 on 4&
    ...
    SECOND
       1  NC      rest
       2  C       C4+G4 on 1& 1a 2& 2a 3& 3a 4& 4a
    ...

It also saves recordings and pages in the folder `out/saints`, replacing any of the same names.
- `band.wav` has everyone in balance, and `lead.wav`, `second.wav`, `cello.wav` and `bass.wav` each bring
  one player forward. They all begin with a bar of clicks, or two bars with `beats: 1`. The clicks go on
  until somebody who's in that recording plays, or to the last bar's end if nobody does.
- Each player gets a page, such as `cello.txt`. It has the title, their part, and a last line that lists
  the notes to mark on their pan, from low to high.

The remarks go to standard error. They say which parts were thinned, which chords a player misses for lack
of time, which a pan has to sit out, which a bass starts on a stand-in for the root, and which notes a
named lead's pan lacks. If the melody is too fast for the lead, they say in which bars, and what tempo
would do.

A song is refused if it has a mistake, or if the lead pan lacks a note of the melody, and the message says
what's wrong or missing. The exit code is then 1. It's 2 if the command is wrong or the song's file can't be
read or would be overwritten, and 3 if output couldn't be written.

## Writing a song
A song is a text file with settings and bars, like this one.
```
# A line that starts with # is a comment.
title: First Tune
tempo: 112
beats: 4
strum: calypso

lead pan: C4-E6
lead player: advanced
second pan: F#3-C#6
second player: beginner
cello pan: C3 D3 E3 F3 G3 A3 B3 C4-G4
cello player: intermediate
bass pan: C2-F3
bass player: 3

| r:3 G4 | [C] E5 E5:1/2 G5:1/2 C5:2 |
| [F] ~ A4 [G7] B4:3/2 D5:1/2 | [C] C5:4 |
```
| Setting | Value |
|-|-|
| `title` | Optional. |
| `tempo` | Beats a minute, from 20 to 300. |
| `beats` | Beats in a bar, from 1 to 16. It's 4 if you leave it out. |
| `strum` | `calypso` (if you leave it out), `reggae`, `waltz` or `held`. |
| `… pan` | The notes that the pan has, from C0 to B8. C4 is middle C, and `C4-G4` is every semitone from one to the other. |
| `… player` | The most strokes that they can make in a second, from 1 to 30, or `beginner` (4), `intermediate` (7) or `advanced` (12). |

A line of bars starts with `|`. Every bar has to be full, so put a rest before a pickup, and in a silent
bar. `||` is the same as `|`.
- `F#4` or `Bb4` is a note of one beat. Add a length for any other, as in `C5:2`, `C5:3/2` or `C5:1/3`.
- `r` is a rest, and `~` holds the last note on, over a bar line or a change of chord. They take lengths too.
- `[G7]` is the chord from there on, `[C/E]` names its bass note, and `[NC]` stops the accompaniment.
  After the root can come `m dim aug sus2 sus4 6 m6 7 maj7 m7 mmaj7 m7b5 dim7 7#5 7sus4 add9 9 maj9 m9 7b9 7#9 13`.
  You can also write `maj` for a major chord, `min` for `m`, `+` for `aug`, `sus` for `sus4`, `M7` for
  `maj7`, `min7` for `m7`, and `aug7` for `7#5`.

## Reading a part
Each line has a bar's number, its chords, and the counts on which to strike. A beat is counted
`1 1e 1& 1a`, and a triplet `1 1+1/3 1+2/3`. This is the lead's part in the song above:

       1  NC    G4 on 4
       2  C     E5 on 1 2, G5 on 2&, C5 on 3 (roll 3)
       3  F G7  keep rolling, A4 on 2, B4 on 3, D5 on 4&
       4  C     C5 on 1 (roll 4)

Only a roll shows its length: `(roll 3)` means to roll for three beats. Any note of two beats or more is
rolled, at up to 12 strokes a second, but a player who can't make 5 strikes it once. A note that's held over
a bar line is marked `keep rolling` or `let ring`.

Where `[NC]` stops a chord partway through a bar, everyone's chords show it, as in `F NC G7`. A second,
cello or bass whose note lasts right up to it is told to stop, as in `C4+G4 on 1, stop on 2, C4+G4 on 3`.

## Adding a class
The four players above have no names. They're always needed, and the harmony is chosen for them alone. You
can add any number of named players, to any part:
```
lead player Ana: beginner
cello player Ben: beginner
cello pan Ben: G3 A3 C4 D4 E4
```
A name is 1 to 20 of A-Z, a-z, digits and hyphens. No two may be the same, even on different parts or
with different capitals. A player with no pan line has their part's pan.

A named second, cello or bass plays their part on the nearest notes that their own pan has, thinned for
their own speed. A named lead plays as much of the melody as their pan and speed allow, and keeps the
longer notes. Ben is printed as `CELLO Ben`, after the unnamed cello, and gets `cello-Ben.txt` and
`cello-Ben.wav`, where he takes the unnamed cello's place. He's in `band.wav` too, but in no other
recording, and he changes nobody else's part or page.

## Practicing at another tempo
This records the same parts, and their clicks, at 80 beats a minute:

    tmp/main songs/saints.song out/saints-80 --practice-tempo 80

The option takes a whole number from 20 to 300. The song is still arranged for its own tempo, so the
printed parts, the pages and the remarks don't change, but for a last remark that gives the tempo. The same
notes are rolled, as fast as they would be in a song written at 80. The files have their usual names, so
use a folder for each tempo.

A tempo above the song's own is refused, as a wrong command, if an accompanying or named player couldn't
play their part that fast. The message says who, and the fastest tempo that will do. If it's only the
unnamed lead who couldn't, the recordings are made, and there's one more remark before the last:

    steelband: lead: at 160, the melody is too fast for the player in bar 1; it fits at tempo 120

## What's proved
These hold for every song, once it has been read:
- The unnamed lead's notes are exactly the melody's, and if their pan lacks one, the song is refused. A
  named lead plays only the melody's notes, at their written times and lengths.
- Every accompanying note belongs to the current chord.
- Nobody is given a note that their pan lacks, or more than two notes at once.
- Nobody has to strike faster than they can, even in a roll or at a practice tempo, except the unnamed lead
  from one note of the melody to the next.
- A part that its player can manage isn't thinned. Otherwise a stroke is dropped only for one that's too
  close and outranks it, and an accompanying player makes up for it with a late stroke or a tie wherever
  NOTES.md allows one.
- Before thinning, the unnamed second and cello fill out each chord as well as their pans allow, with the
  least movement. A named accompanist's notes are moved onto their own pan as NOTES.md says.
- A note is rolled just if it lasts two beats or more, and its player can make 5 strokes a second.
- A practice tempo changes no part or page. It's refused as too fast just when an accompanying or named
  player couldn't keep up.
- The lists behind the printing have just what they should: each bar's notes and stops, a page's notes, the
  missed chords, a bass's stand-ins and the notes that a named lead's pan lacks.
- Each player's track starts a sound for every stroke, on the right note at the right time, and no other.
- A refused song writes nothing, and a file is only ever replaced whole.

## What's only tested
- Reading the song and the options is only tested, and so is which notes a chord's name means.
- So are the musical choices: the rhythms, the ending, the bass line, how strokes are ranked, what fills a
  chord out best, ties between voicings, and a roll's exact speed and length.
- So is all the wording and order of the parts, pages and messages, including each bar's chords, and when
  the other remarks are given.
- So is the sound: its tuning and fading, the clicks, the mix and the limit on its length. That no sample
  clips is checked on every run.
- The tests also check that each file has the right contents, that none replaces the song, and that two
  runs take turns. They check that a named player changes nobody else's files, that the song's own tempo
  as a practice tempo changes no file, and that a run's time grows in step with the number of players.

## Changing the program
Run `stet test --scripts` for the tests, and `stet prove` for the proofs. NOTES.md has the finer rules.

A rule's tests are beside its code, so those for `src/mend.stet` are in `src/mend.tests`. The remarks are
tested in `src/advice.tests`, and whole runs in `src/main.tests` and the scripts in `test/`. The tests share
`samples.tests` for songs, `drawn.tests` for generated ones, `outputs.tests` for what's made of them and
`listen.tests` for measuring sound. The scripts share `test/common.py`.
