#!/usr/bin/env python3
# Checks the sample song's recordings against its printed parts. Wherever a part says to strike a
# note, its player's recording has to have that pitch, and more of it than of the semitones beside it.
import array, cmath, math, re, wave
from common import SAINTS, midi_number, read, run, sections, strikes, write

RATE = 44100


def hertz(name):
    return 440 * 2 ** ((midi_number(name) - 69) / 12)


def strength(samples, frequency):
    turn = -2j * math.pi * frequency / RATE
    return 2 * abs(sum(x * cmath.exp(turn * at) for at, x in enumerate(samples))) / len(samples)


def check(song, practice_tempo=None):
    option = ["--practice-tempo", str(practice_tempo)] if practice_tempo else []
    sheet = run(song, "out", *option).stdout
    heading, *parts = sections(sheet)
    tempo, beats = map(int, re.search(r"(\d+) beats a minute, (\d+) in a bar", heading).groups())
    tempo = practice_tempo or tempo
    assert len(parts) == 4

    for part in parts:
        role = part.splitlines()[0]
        with wave.open(f"out/{role.lower()}.wav") as file:
            assert file.getparams()[:3] == (1, 2, RATE)
            samples = array.array("h", file.readframes(file.getnframes()))

        written = list(strikes(part))
        assert len(written) >= 15, role
        for name, bar, beat in written:
            # The count-in is bar 0.
            start = int((bar * beats + beat) * 60 * RATE / tempo)
            heard = samples[start : start + RATE // 12]
            below, own, above = (strength(heard, hertz(name) * 2 ** (step / 12)) for step in (-1, 0, 1))
            assert own > max(below, above, 2500), (role, name, bar, float(beat), below, own, above)
    return sheet


check(SAINTS)
check(SAINTS, practice_tempo=70)

# With a break in its last bar, the band's parts say "stop on 3", and that isn't a note.
write("break.song", read(SAINTS).replace("[C] C5:4", "[C] C5:2 [NC] r:2"))
assert "stop on 3" in check("break.song")
