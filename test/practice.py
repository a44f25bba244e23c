#!/usr/bin/env python3
# Records songs at a practice tempo, and compares each run with one that has no option.
import filecmp, os, wave
from common import run, write

CALYPSO = """\
title: Class Calypso
tempo: 132
lead pan: C4-E6
lead player: advanced
second pan: F#3-C#6
second player: advanced
cello pan: B2-G4
cello player: advanced
bass pan: C2-F3
bass player: intermediate
lead player Ana: beginner
cello player Ben: beginner
cello pan Ben: G3 A3 C4 D4 E4
| [G] G4 B4 D5:1/2 B4:1/2 G4 | [D7] A4 C5 A4:1/2 F#4:1/2 D4 | [G] G4:4 |
"""
CALYPSO_PARTS = """\
Class Calypso
132 beats a minute, 4 in a bar, calypso strum

LEAD
   1  G   G4 on 1, B4 on 2, D5 on 3, B4 on 3&, G4 on 4
   2  D7  A4 on 1, C5 on 2, A4 on 3, F#4 on 3&, D4 on 4
   3  G   G4 on 1 (roll 4)

LEAD Ana
   1  G   G4 on 1, B4 on 2, D5 on 3, G4 on 4
   2  D7  A4 on 1, C5 on 2, A4 on 3, D4 on 4
   3  G   G4 on 1

SECOND
   1  G   B3+G4 on 1& 1a 2& 2a 3& 3a 4& 4a
   2  D7  C4+F#4 on 1& 1a 2& 2a 3& 3a 4& 4a
   3  G   B3+G4 on 1 (roll 4)

CELLO
   1  G   D3+B3 on 1 1a 2& 3 3a 4&
   2  D7  D3+A3 on 1 1a 2& 3 3a 4&
   3  G   D3+B3 on 1 (roll 4)

CELLO Ben
   1  G   D4 on 1 1a 3 3a
   2  D7  A3+D4 on 1 1a 3 3a
   3  G   D4 on 1

BASS
   1  G   G2 on 1, D2 on 2, G2 on 3, B2 on 3a, D2 on 4&
   2  D7  D2 on 1, A2 on 2, D2 on 3, F#2 on 3a, A2 on 4&
   3  G   G2 on 1 (roll 4)
"""

WALTZ = """\
title: Slow Waltz
tempo: 150
beats: 3
strum: waltz
lead pan: C4-E6
lead player: intermediate
second pan: F#3-C#6
second player: beginner
cello pan: B2-G4
cello player: 2
bass pan: C2-F3
bass player: beginner
| r:2 G4 | [C] E5:2 D5 | [G7] B4:2 D5 | [C] C5:3 |
"""
WALTZ_PARTS = """\
Slow Waltz
150 beats a minute, 3 in a bar, waltz strum

LEAD
   1  NC  G4 on 3
   2  C   E5 on 1 (roll 2), D5 on 3
   3  G7  B4 on 1 (roll 2), D5 on 3
   4  C   C5 on 1 (roll 3)

SECOND
   1  NC  rest
   2  C   C4+E4 on 2 3
   3  G7  B3+F4 on 2 3
   4  C   C4+E4 on 1

CELLO
   1  NC  rest
   2  C   E3+G3 on 2
   3  G7  D3+G3 on 2
   4  C   E3+G3 on 1

BASS
   1  NC  rest
   2  C   C2 on 1
   3  G7  G2 on 1
   4  C   C2 on 1
"""

HYMN = """\
title: Hymn
tempo: 72
strum: held
lead pan: C4-E6
lead player: advanced
second pan: F#3-C#6
second player: advanced
cello pan: B2-G4
cello player: advanced
bass pan: C2-F3
bass player: advanced
| [F] A4 A4 [Bb] Bb4 D5 | [C7] C5:2 [F] F4:2 |
"""
HYMN_PARTS = """\
Hymn
72 beats a minute, 4 in a bar, held strum

LEAD
   1  F Bb  A4 on 1 2, Bb4 on 3, D5 on 4
   2  C7 F  C5 on 1 (roll 2), F4 on 3 (roll 2)

SECOND
   1  F Bb  C4+F4 on 1 (roll 2), D4+F4 on 3 (roll 2)
   2  C7 F  C4+G4 on 1 (roll 2), C4+A4 on 3 (roll 2)

CELLO
   1  F Bb  F3+A3 on 1 (roll 2), F3+Bb3 on 3 (roll 2)
   2  C7 F  E3+Bb3 on 1 (roll 2), F3+A3 on 3 (roll 2)

BASS
   1  F Bb  F2 on 1 (roll 2), Bb2 on 3 (roll 2)
   2  C7 F  C2 on 1 (roll 2), F2 on 3 (roll 2)
"""

RUN = """\
title: Quick Run
tempo: 140
strum: reggae
lead pan: C4-E6
lead player: beginner
second pan: F#3-C#6
second player: intermediate
cello pan: B2-G4
cello player: intermediate
bass pan: C2-F3
bass player: intermediate
| [Am] A4:1/2 B4:1/2 C5:1/2 D5:1/2 E5:2 | [Em] B4:4 |
"""
RUN_PARTS = """\
Quick Run
140 beats a minute, 4 in a bar, reggae strum

LEAD
   1  Am  A4 on 1, B4 on 1&, C5 on 2, D5 on 2&, E5 on 3
   2  Em  B4 on 1

SECOND
   1  Am  C4+E4 on 2 4
   2  Em  B3+E4 on 1 (roll 4)

CELLO
   1  Am  E3+A3 on 1& 2& 3& 4&
   2  Em  E3+G3 on 1 (roll 4)

BASS
   1  Am  A2 on 1 1a, E2 on 2&, A2 on 3, C3 on 4, E2 on 4&
   2  Em  E2 on 1 (roll 4)
"""


def check(song, parts, own_tempo, tempo, beats, is_option_first=False):
    """`beats` has those of the count-in and of the music, which are each a whole number of samples."""
    write("tune.song", song)
    own_folder, practice_folder = f"own-{own_tempo}", f"{own_tempo}-at-{tempo}"
    operands, option = ["tune.song", practice_folder], ["--practice-tempo", str(tempo)]
    plain = run("tune.song", own_folder)
    practice = run(*(option + operands if is_option_first else operands + option))
    assert practice.stdout == plain.stdout == parts
    assert practice.stderr == plain.stderr + f"steelband: recorded at {tempo} beats a minute\n"
    assert sorted(os.listdir(practice_folder)) == sorted(os.listdir(own_folder))
    for name in os.listdir(own_folder):
        is_same = filecmp.cmp(f"{own_folder}/{name}", f"{practice_folder}/{name}", shallow=False)
        assert is_same == (name.endswith(".txt") or tempo == own_tempo), name
        if name.endswith(".wav"):
            with wave.open(f"{practice_folder}/{name}") as file:
                assert file.getnframes() == sum(count * 60 * 44100 // tempo for count in beats) + 11025, name
    return practice.stderr


check(CALYPSO, CALYPSO_PARTS, 132, 80, (4, 12))
check(CALYPSO, CALYPSO_PARTS, 132, 132, (4, 12))
check(WALTZ, WALTZ_PARTS, 150, 20, (5, 10), is_option_first=True)
check(HYMN, HYMN_PARTS, 72, 84, (4, 8))
assert "the melody is kept" in check(RUN, RUN_PARTS, 140, 90, (4, 8))
