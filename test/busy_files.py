#!/usr/bin/env python3
"""Checks on the real kernel that each way of using a player's file puts off each command."""
import fcntl
import shutil
from pathlib import Path

from tool import start, write_list

DEMO = Path(__file__).resolve().parent.parent / "demo"
COMMANDS = [
    ["grant", "players", "jan-7.json", "lost.csv"],
    ["amend", "players", "jan-7.json", "less.csv"],
    ["recall", "players", "jan-7"],
]
WAYS = {
    "flock": ("r", lambda file: fcntl.flock(file, fcntl.LOCK_EX)),
    "shared-flock": ("r", lambda file: fcntl.flock(file, fcntl.LOCK_SH)),
    "fcntl": ("r+", lambda file: fcntl.lockf(file, fcntl.LOCK_EX, 1)),
    "fcntl-read": ("r", lambda file: fcntl.lockf(file, fcntl.LOCK_SH)),
    "fcntl-read-part": ("r", lambda file: fcntl.lockf(file, fcntl.LOCK_SH, 1, 5)),
    "fcntl-read-far": ("r", lambda file: fcntl.lockf(file, fcntl.LOCK_SH, 1, 1 << 62)),
    "open-for-writing": ("r+", lambda file: None),
}


def exit_code(folder, command):
    return start(*command, "--wait", "0s", cwd=folder).wait()


for way, (mode, lock) in WAYS.items():
    shutil.copytree(DEMO, way)
    write_list(f"{way}/less.csv", {"ann": 60})
    ann = Path(way, "players/ann.json")
    for command in COMMANDS:
        before = ann.read_bytes()
        with open(ann, mode) as file:
            lock(file)
            assert exit_code(way, command) == 3, (way, command)
        assert ann.read_bytes() == before, (way, command)

        assert exit_code(way, command) == 0, (way, command)
        assert ann.read_bytes() != before, (way, command)

    # A dry run can't read a file that's cut short. That's damage only if nobody is using the file.
    dry_run = [*COMMANDS[-1], "--dry-run"]
    ann.write_bytes(before[:9])
    with open(ann, mode) as file:
        lock(file)
        assert exit_code(way, dry_run) == 3, way
    assert exit_code(way, dry_run) == 1, way
