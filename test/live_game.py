#!/usr/bin/env python3
"""Runs two campaigns, amends and a recall over thousands of players, beside a live game.

The first runs are killed partway, and their progress files are spoiled. Half of the names are
listed in capitals. PLAYERS sets the size.
"""
import fcntl
import json
import os
import random
import subprocess
import threading
import time
from collections import Counter
from pathlib import Path

from tool import start, write_campaign, write_list

NAMES = [f"p{number}" for number in range(int(os.environ.get("PLAYERS", 3000)))]
LOST = {name: number % 400 for number, name in enumerate(NAMES)}
START = {"slots": 2, "inventory": [{"item": "potion", "count": 7}], "logins": 0}

logins = Counter()
game_over = threading.Event()


def open_locked(path):
    """The game's side of the locking rule."""
    while True:
        file = open(path, "r+")
        fcntl.flock(file, fcntl.LOCK_EX)
        if os.path.samestat(os.fstat(file.fileno()), os.stat(path)):
            return file
        file.close()


def play(names):
    while not game_over.is_set():
        name = random.choice(names)
        with open_locked(f"players/{name}.json") as file:
            player = json.load(file)
            player["logins"] += 1
            file.seek(0)
            file.truncate()
            time.sleep(0.002)  # The file is empty for now.
            json.dump(player, file)
        logins[name] += 1


def kill_once_changed(name, *arguments):
    path = Path(f"players/{name}.json")
    before = path.stat().st_ino  # Only the tool replaces files.
    run = start(*arguments)
    while path.stat().st_ino == before and run.poll() is None:
        time.sleep(0.001)
    run.kill()
    run.wait()


def check(rates):
    for name in NAMES:
        with open_locked(f"players/{name}.json") as file:
            player = json.load(file)
        gifts = [min(50, (rate * LOST[name] + 59) // 60) for rate in rates if LOST[name] >= 10]
        held = sum(lot["count"] for lot in player["inventory"] + player.get("mailbox", []))
        assert held == 7 + sum(gifts), (name, player)
        assert len(player["inventory"]) <= 2, (name, player)
        assert all(stack["count"] <= 20 for stack in player["inventory"]), (name, player)
        if game_over.is_set():
            assert player["logins"] == logins[name], (name, player)


os.mkdir("players")
for name in NAMES:
    Path(f"players/{name}.json").write_text(json.dumps(START))
write_list("lost.csv", {name.upper() if lost % 2 else name: lost for name, lost in LOST.items()})
for campaign in "ab":
    write_campaign(campaign, per_hour=10, minimum_minutes=10)

servers = [threading.Thread(target=play, args=[NAMES[n:400:4]], daemon=True) for n in range(4)]
for server in servers:
    server.start()

for name, progress in [("p100", b"\xff\0"), ("p450", b""), ("p700", "\n".join(NAMES).encode())]:
    kill_once_changed(name, "grant", "players", "a.json", "lost.csv")
    Path("players/.compensate/a.progress").write_bytes(progress)

runs = [start("grant", "players", f"{campaign}.json", "lost.csv") for campaign in "ab"]
assert [run.wait() for run in runs] == [0, 0]
check(rates=[10, 10])

# The amend down is never finished, so the one up finds players at both of the earlier rates.
for name, rate in [("p900", 2), ("p450", 15)]:
    write_campaign("a", per_hour=rate, minimum_minutes=10)
    kill_once_changed(name, "amend", "players", "a.json", "lost.csv")
    Path("players/.compensate/a.progress").write_bytes(b"\xff\0")

assert start("amend", "players", "a.json", "lost.csv").wait() == 0
check(rates=[15, 10])

kill_once_changed("p1234", "recall", "players", "a")
recall = start("recall", "players", "a", stdout=subprocess.PIPE, text=True)
report, _ = recall.communicate()
assert recall.returncode == 0
assert report == "player,item,given,taken_back,shortfall\n", report

game_over.set()
for server in servers:
    server.join()
assert logins
check(rates=[10])
