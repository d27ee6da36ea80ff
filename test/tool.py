"""What the scripts share: starting the built tool, and writing its inputs."""
import json
import os
import subprocess
from pathlib import Path


def start(*arguments, stdout=subprocess.DEVNULL, **options):
    return subprocess.Popen([os.environ["PROGRAM"], *arguments], stdout=stdout, **options)


def write_campaign(campaign, per_hour=10, **terms):
    """Writes CAMPAIGN.json, which gives potions."""
    rewards = {"potion": {"per_hour": per_hour, "max": 50, "stack_limit": 20}}
    Path(f"{campaign}.json").write_text(json.dumps({"id": campaign, **terms, "rewards": rewards}))


def write_list(path, lost_minutes):
    rows = "".join(f"{name},{minutes}\n" for name, minutes in lost_minutes.items())
    Path(path).write_text("player,lost_minutes\n" + rows)
