#!/usr/bin/env python3
# Arranges the sample song for a class of thirty, and checks every player's page and recording.
import filecmp, os, resource, wave
from common import ROLES, SAINTS, midi_number, read, run, sections, strikes, write

SMALL_PANS = ["C5 D5 E5", "C4 D4 F4 G4 A4", "G3 A3 C4 D4 E4", "D2 G2 B2 C3"]
SONG = read(SAINTS)


def run_class(song, count, folder):
    """Adds that many named players. Returns what's printed, and the CPU seconds that it took."""
    for at in range(count):
        song += f"{ROLES[at % 4]} player P{at}: {1 + at % 13}\n"
        if at % 3 == 0:
            song += f"{ROLES[at % 4]} pan P{at}: {SMALL_PANS[at % 4]}\n"
    write("class.song", song)
    before = resource.getrusage(resource.RUSAGE_CHILDREN).ru_utime
    done = run("class.song", folder)
    return done.stdout, resource.getrusage(resource.RUSAGE_CHILDREN).ru_utime - before


title, *parts = sections(run_class(SONG, 30, "class")[0])
names = []
for index, role in enumerate(ROLES):
    names += [role] + [f"{role}-P{at}" for at in range(index, 30, 4)]
assert len(parts) == len(names)
assert set(os.listdir("class")) == {"band.wav"} | {name + end for name in names for end in (".txt", ".wav")}

for name, part in zip(names, parts):
    assert part.splitlines()[0] == name.upper().replace("-", " ")
    notes = " ".join(sorted({note for note, _, _ in strikes(part)}, key=midi_number))
    assert read(f"class/{name}.txt") == f"{title}\n\n{part}\n\nNotes: {notes or 'none'}\n", name
    with wave.open(f"class/{name}.wav") as file:
        assert os.path.getsize(f"class/{name}.wav") == 44 + 2 * file.getnframes()

# The rest of the class changes nobody's files but the band's.
run_class(SONG, 5, "few")
assert filecmp.cmpfiles("few", "class", os.listdir("few"), shallow=False)[1:] == (["band.wav"], [])

# Eight times the players would take about 64 times as long, if each cost in step with their number.
brief = SONG[: SONG.index("\n|")] + "\n| [C] C5 E5 [G7] D5 G5 |\n"
few, many = run_class(brief, 30, "thirty")[1], run_class(brief, 240, "many")[1]
assert many < 16 * few, (few, many)
