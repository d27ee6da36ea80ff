#!/usr/bin/env python3
"""Checks on the real kernel that no command undoes the work of a job that takes no lock.

The job follows the tool through the players, and acts on each as the tool is about to save them.
"""
import json
import os
import subprocess
import time
from pathlib import Path

NAMES = [f"p{number:03}" for number in range(200)]
COMMANDS = [
    ["grant", "players", "a.json", "lost.csv"],
    ["amend", "players", "a.json", "less.csv"],
    ["recall", "players", "a"],
]
JOBS = {
    "restore": lambda name: os.rename(f"backups/{name}.json", f"players/{name}.json"),
    "delete": lambda name: os.remove(f"players/{name}.json"),
    "archive": lambda name: os.rename(f"players/{name}.json", f"archive/{name}.json"),
}


def start(command):
    arguments = [os.environ["PROGRAM"], *command, "--wait", "0s"]
    return subprocess.Popen(arguments, stdout=subprocess.DEVNULL, stderr=subprocess.DEVNULL)


def set_up(command):
    for folder in ["players", "backups", "archive"]:
        os.mkdir(folder)
    rewards = {"potion": {"per_hour": 10, "max": 50, "stack_limit": 20}}
    Path("a.json").write_text(json.dumps({"id": "a", "rewards": rewards}))
    for file, minutes in [("lost.csv", 60), ("less.csv", 30)]:
        rows = "".join(f"{name},{minutes}\n" for name in NAMES)
        Path(file).write_text("player,lost_minutes\n" + rows)
    for name in NAMES:
        Path(f"players/{name}.json").write_text('{"slots": 2, "inventory": []}')
    if command != COMMANDS[0]:
        assert start(COMMANDS[0]).wait() == 0
    for name in NAMES:
        player = json.loads(Path(f"players/{name}.json").read_text())
        Path(f"backups/{name}.json").write_text(json.dumps({**player, "restored": True}))


def check(job, command):
    set_up(command)
    inodes = {name: os.stat(f"players/{name}.json").st_ino for name in NAMES}
    run = start(command)
    for number, (before, name) in enumerate(zip(NAMES[::2], NAMES[1::2])):
        while os.stat(f"players/{before}.json").st_ino == inodes[before] and run.poll() is None:
            pass
        until = time.perf_counter() + number * 10e-6  # So it meets each part of a save.
        while time.perf_counter() < until:
            pass
        JOBS[job](name)

    # A player whom the job met may be busy, or missing if it took them away.
    assert run.wait() in ([0, 3] if job == "restore" else [0, 1, 3]), (job, command)
    left = NAMES if job == "restore" else NAMES[::2]
    assert set(os.listdir("players")) == {".compensate", *(f"{name}.json" for name in left)}, job
    if job == "restore":
        for name in NAMES[1::2]:
            assert "restored" in Path(f"players/{name}.json").read_text(), (name, command)


top = Path.cwd()
for job in JOBS:
    for command in COMMANDS:
        folder = top / f"{job}-{command[0]}"
        folder.mkdir()
        os.chdir(folder)
        check(job, command)
