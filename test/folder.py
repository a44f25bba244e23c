#!/usr/bin/env python3
# However its folder is spelled, a run waits for whoever has that folder's lock, and then saves there.
import fcntl, os, time
from common import ROLES, finish, start, write

players = "".join(f"{role} pan: C8\n{role} player: beginner\n" for role in ROLES)
write("tune.song", "tempo: 300\n| C8:4 |\n" + players)
os.mkdir("out")
os.symlink("out", "link")
folders = [name + end for name in ("out", "link", os.path.abspath("out")) for end in ("", "/", "/.", "/./.")]

lock = os.open("out", os.O_RDONLY)
fcntl.flock(lock, fcntl.LOCK_EX)
runs = [start("tune.song", each) for each in folders]
time.sleep(2)
ended_early = [folder for folder, run in zip(folders, runs) if run.poll() is not None]
saved_early = os.listdir("out")
os.close(lock)
for run in runs:
    finish(run)

assert ended_early == [] and saved_early == [], (ended_early, saved_early)
assert len(os.listdir("out")) == 9
