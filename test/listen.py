#!/usr/bin/env python3
# Checks the sample song's recordings against its printed parts. Wherever a part says to strike a
# note, its player's recording has to have that pitch, and more of it than of the semitones beside it.
import array, cmath, math, os, re, subprocess, wave
from fractions import Fraction

SONG = os.path.join(os.path.dirname(__file__), "..", "songs", "saints.song")
LABELS = "C C# D Eb E F F# G Ab A Bb B".split()
SYLLABLES = {"": "0", "e": "1/4", "&": "1/2", "a": "3/4"}
RATE = 44100


def hertz(name):
    return 440 * 2 ** ((LABELS.index(name[:-1]) - 9) / 12 + int(name[-1]) - 4)


def strength(samples, frequency):
    turn = -2j * math.pi * frequency / RATE
    return 2 * abs(sum(x * cmath.exp(turn * at) for at, x in enumerate(samples))) / len(samples)


def strikes(lines, beats):
    """Yields each printed note's name, and its beat from the start of the count-in."""
    for line in lines:
        bar = int(line.split()[0])
        for names, counts in re.findall(r"(\S+) on ([^,]+)", re.sub(r" \(roll .*?\)", "", line)):
            for beat, rest in re.findall(r"(\d+)(\S*)", counts):
                for name in names.split("+"):
                    yield name, bar * beats + int(beat) - 1 + Fraction(SYLLABLES.get(rest, rest))


def check(practice_tempo=None):
    option = ["--practice-tempo", str(practice_tempo)] if practice_tempo else []
    sheet = subprocess.run([os.environ["PROGRAM"], SONG, "out", *option], check=True, capture_output=True, text=True)
    heading, *parts = sheet.stdout.split("\n\n")
    tempo, beats = map(int, re.search(r"(\d+) beats a minute, (\d+) in a bar", heading).groups())
    tempo = practice_tempo or tempo
    assert len(parts) == 4

    for part in parts:
        role, *lines = part.splitlines()
        with wave.open(f"out/{role.lower()}.wav") as file:
            assert file.getparams()[:3] == (1, 2, RATE)
            samples = array.array("h", file.readframes(file.getnframes()))

        written = list(strikes(lines, beats))
        assert len(written) >= 15, role
        for name, beat in written:
            start = int(beat * 60 * RATE / tempo)
            heard = samples[start : start + RATE // 12]
            below, own, above = (strength(heard, hertz(name) * 2 ** (step / 12)) for step in (-1, 0, 1))
            assert own > max(below, above, 2500), (role, name, float(beat), below, own, above)


check()
check(practice_tempo=70)
