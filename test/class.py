#!/usr/bin/env python3
# Arranges the sample song for a class of thirty, and checks every player's page and recording.
import filecmp, os, re, resource, subprocess, wave

ROLES = ["lead", "second", "cello", "bass"]
LABELS = "C C# D Eb E F F# G Ab A Bb B".split()
SMALL_PANS = ["C5 D5 E5", "C4 D4 F4 G4 A4", "G3 A3 C4 D4 E4", "D2 G2 B2 C3"]
with open(os.path.join(os.path.dirname(__file__), "..", "songs", "saints.song")) as file:
    SAINTS = file.read()


def run(song, count, folder):
    """Adds that many named players. Returns what's printed, and the CPU seconds that it took."""
    for at in range(count):
        song += f"{ROLES[at % 4]} player P{at}: {1 + at % 13}\n"
        if at % 3 == 0:
            song += f"{ROLES[at % 4]} pan P{at}: {SMALL_PANS[at % 4]}\n"
    with open("class.song", "w") as file:
        file.write(song)
    before = resource.getrusage(resource.RUSAGE_CHILDREN).ru_utime
    done = subprocess.run([os.environ["PROGRAM"], "class.song", folder], check=True, capture_output=True, text=True)
    return done.stdout, resource.getrusage(resource.RUSAGE_CHILDREN).ru_utime - before


title, *parts = run(SAINTS, 30, "class")[0].rstrip("\n").split("\n\n")
names = []
for index, role in enumerate(ROLES):
    names += [role] + [f"{role}-P{at}" for at in range(index, 30, 4)]
assert len(parts) == len(names)
assert set(os.listdir("class")) == {"band.wav"} | {name + end for name in names for end in (".txt", ".wav")}

for name, part in zip(names, parts):
    assert part.splitlines()[0] == name.upper().replace("-", " ")
    struck = {note for grip in re.findall(r"(\S+) on ", part) for note in grip.split("+")}
    notes = " ".join(sorted(struck, key=lambda note: (note[-1], LABELS.index(note[:-1]))))
    with open(f"class/{name}.txt") as file:
        assert file.read() == f"{title}\n\n{part}\n\nNotes: {notes or 'none'}\n", name
    with wave.open(f"class/{name}.wav") as file:
        assert os.path.getsize(f"class/{name}.wav") == 44 + 2 * file.getnframes()

# The rest of the class changes nobody's files but the band's.
run(SAINTS, 5, "few")
assert filecmp.cmpfiles("few", "class", os.listdir("few"), shallow=False)[1:] == (["band.wav"], [])

# Eight times the players would take about 64 times as long, if each cost in step with their number.
brief = SAINTS[: SAINTS.index("\n|")] + "\n| [C] C5 E5 [G7] D5 G5 |\n"
few, many = run(brief, 30, "thirty")[1], run(brief, 240, "many")[1]
assert many < 16 * few, (few, many)
