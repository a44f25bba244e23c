#!/usr/bin/env python3
# However its folder is spelled, a run waits for whoever has that folder's lock, and then saves there.
import fcntl, os, subprocess, time

with open("tune.song", "w") as file:
    file.write("tempo: 300\n| C8:4 |\n")
    for role in ("lead", "second", "cello", "bass"):
        file.write(f"{role} pan: C8\n{role} player: beginner\n")
os.mkdir("out")
os.symlink("out", "link")
folders = [start + end for start in ("out", "link", os.path.abspath("out")) for end in ("", "/", "/.", "/./.")]

lock = os.open("out", os.O_RDONLY)
fcntl.flock(lock, fcntl.LOCK_EX)
runs = [subprocess.Popen([os.environ["PROGRAM"], "tune.song", each], stdout=subprocess.DEVNULL) for each in folders]
time.sleep(2)
ended_early = [folder for folder, run in zip(folders, runs) if run.poll() is not None]
saved_early = os.listdir("out")
os.close(lock)
exit_codes = [run.wait() for run in runs]

assert ended_early == [] and saved_early == [], (ended_early, saved_early)
assert exit_codes == [0] * len(folders) and len(os.listdir("out")) == 9
