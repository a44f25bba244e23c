# A traditional tune, as a calypso for a band of mixed ability.
title: When the Saints Go Marching In
tempo: 126
beats: 4
strum: calypso

lead pan: C4-E6
lead player: advanced
second pan: F#3-C#6
second player: advanced
cello pan: C3 D3 E3 F3 F#3 G3 A3 Bb3 B3 C4 D4 E4 F4 G4
cello player: intermediate
bass pan: C2-F3
bass player: 2

| r:5/2 C5:1/2 E5:1/2 F5:1/2 |
| [C] G5:5/2 C5:1/2 E5:1/2 F5:1/2 | G5:5/2 C5:1/2 E5:1/2 F5:1/2 |
| G5 E5 C5 E5 | [G7] D5:3 E5:1/2 D5:1/2 |
| [C] C5:3/2 C5:1/2 [C7] E5 G5 | [F] G5:1/2 F5:3/2 [Fm] ~ E5:1/2 F5:1/2 |
| [C/G] G5 E5 [G7] C5 D5 | [C] C5:4 |
