"""What the scripts share: running the built program, and reading what it prints."""
import os, re, subprocess
from fractions import Fraction

ROLES = ["lead", "second", "cello", "bass"]
SAINTS = os.path.join(os.path.dirname(__file__), "..", "songs", "saints.song")
LABELS = "C C# D Eb E F F# G Ab A Bb B".split()
SYLLABLES = {"": "0", "e": "1/4", "&": "1/2", "a": "3/4"}


def read(path):
    with open(path) as file:
        return file.read()


def write(path, text):
    with open(path, "w") as file:
        file.write(text)


def start(*args):
    """Starts the program, and doesn't wait for it."""
    return subprocess.Popen([os.environ["PROGRAM"], *args], stdout=subprocess.PIPE, stderr=subprocess.PIPE, text=True)


def finish(process):
    """Waits for the program, which has to succeed. The result has its `stdout` and `stderr`."""
    stdout, stderr = process.communicate()
    assert process.returncode == 0, (process.args, process.returncode, stderr)
    return subprocess.CompletedProcess(process.args, 0, stdout, stderr)


def run(*args):
    return finish(start(*args))


def sections(sheet):
    """Splits what's printed into the title and then each player's part."""
    return sheet.rstrip("\n").split("\n\n")


def midi_number(name):
    return 12 * (int(name[-1]) + 1) + LABELS.index(name[:-1])


def strikes(part):
    """Yields each note of a printed part: its name, its bar's number, and its beats into that bar."""
    for line in part.splitlines()[1:]:
        bar = int(line.split()[0])
        for names, counts in re.findall(r"(\S+) on ([^,]+)", re.sub(r" \(roll .*?\)", "", line)):
            if names == "stop":
                continue
            for beat, rest in re.findall(r"(\d+)(\S*)", counts):
                for name in names.split("+"):
                    yield name, bar, int(beat) - 1 + Fraction(SYLLABLES.get(rest, rest))
