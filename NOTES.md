# Notes

## Open questions
- **What if the melody is too fast for the lead player?** The spec says both that the melody is
  never altered and that parts which are too fast are thinned. Here the melody wins: it's kept whole,
  and the leader is told which bars are too fast, and what tempo would do.
- **What if the lead pan lacks a note of the melody?** Moving or dropping the note would alter the
  melody, so the song is refused, and the missing notes are named.

## Rules that must always hold
1. The lead plays my melody as I wrote it: the same notes, at the same times, for as long.
2. Every accompanying note belongs to the chord of that moment.
3. Nobody is given a note that their pan lacks.
4. Nobody is given more than two notes at once.
5. Nobody has to play faster than they can, rolls included, unless it's my melody that asks it of
   the lead. A part that its player can manage isn't thinned.
6. The inner parts move as little as they can while filling out the chords.
7. Each recording plays the written parts, in tune and in time, and a player can pick out their own.
