#!/usr/bin/env python3
"""Checks on the real kernel that no command undoes the work of a job that takes no lock.

The job follows the tool through the players, and acts on each as the tool is about to save them.
"""
import json
import os
import subprocess
import time
from pathlib import Path

from tool import start, write_campaign, write_list

NAMES = [f"p{number:03}" for number in range(200)]
COMMANDS = [
    ["grant", "players", "a.json", "lost.csv"],
    ["amend", "players", "a.json", "less.csv"],
    ["recall", "players", "a"],
]
JOBS = {
    "restore": lambda name: os.rename(f"backups/{name}.json", f"players/{name}.json"),
    "delete": lambda name: os.remove(f"players/{name}.json"),
    "archive": lambda name: os.rename(f"players/{name}.json", f"archive/{name}.json"),
}


def start_quietly(command):
    return start(*command, "--wait", "0s", stderr=subprocess.DEVNULL)


def set_up(command):
    for folder in ["players", "backups", "archive"]:
        os.mkdir(folder)
    write_campaign("a")
    write_list("lost.csv", dict.fromkeys(NAMES, 60))
    write_list("less.csv", dict.fromkeys(NAMES, 30))
    for name in NAMES:
        Path(f"players/{name}.json").write_text('{"slots": 2, "inventory": []}')
    if command != COMMANDS[0]:
        assert start_quietly(COMMANDS[0]).wait() == 0
    for name in NAMES:
        player = json.loads(Path(f"players/{name}.json").read_text())
        Path(f"backups/{name}.json").write_text(json.dumps({**player, "restored": True}))


def check(job, command):
    set_up(command)
    inodes = {name: os.stat(f"players/{name}.json").st_ino for name in NAMES}
    run = start_quietly(command)
    for number, (before, name) in enumerate(zip(NAMES[::2], NAMES[1::2])):
        while os.stat(f"players/{before}.json").st_ino == inodes[before] and run.poll() is None:
            pass
        until = time.perf_counter() + number * 10e-6  # So it meets each part of a save.
        while time.perf_counter() < until:
            pass
        JOBS[job](name)

    # A player whom the job met may be busy, or missing if it took them away.
    assert run.wait() in ([0, 3] if job == "restore" else [0, 1, 3]), (job, command)
    left = NAMES if job == "restore" else NAMES[::2]
    assert set(os.listdir("players")) == {".compensate", *(f"{name}.json" for name in left)}, job
    if job == "restore":
        for name in NAMES[1::2]:
            assert "restored" in Path(f"players/{name}.json").read_text(), (name, command)


top = Path.cwd()
for job in JOBS:
    for command in COMMANDS:
        folder = top / f"{job}-{command[0]}"
        folder.mkdir()
        os.chdir(folder)
        check(job, command)
