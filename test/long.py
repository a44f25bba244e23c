#!/usr/bin/env python3
# Records a ten-minute song with a new chord on every beat, for pans that have every note there is.
import os, random, wave
from common import ROLES, run, write

BARS = 300
random.seed(1)
roots = "C Db D Eb E F F# G Ab A Bb B".split()
lines = ["tempo: 120"]
for role in ROLES:
    lines += [f"{role} pan: C0-B8", f"{role} player: 30"]
for _ in range(BARS):
    chords = (random.choice(roots) + random.choice(["", "m", "7", "m7b5", "13"]) for _ in range(4))
    lines.append("| " + " ".join(f"[{chord}] {random.choice(roots)}5" for chord in chords))
write("long.song", "\n".join(lines))

done = run("long.song", "out")
assert done.stderr == "" and len(done.stdout.splitlines()) == 2 + 4 * (BARS + 2)
for name in ["band"] + ROLES:
    path = f"out/{name}.wav"
    with wave.open(path) as file:
        assert file.getnframes() == (BARS + 1) * 2 * 44100 + 11025
        assert os.path.getsize(path) == 44 + 2 * file.getnframes()

# The clicks last through a silent opening of the same length.
write("late.song", "\n".join(lines[:-BARS] + ["| r:4"] * (BARS - 1) + ["| r:3 G4 |"]))
run("late.song", "out")
with wave.open("out/lead.wav") as file:
    assert file.getnframes() == (BARS + 1) * 2 * 44100 + 11025
    beats = [file.readframes(22050) for _ in range(4 * (BARS + 1))]
assert all(any(beat[:2000]) and not any(beat[8000:]) for beat in beats[:-1]) and any(beats[-1][8000:])
