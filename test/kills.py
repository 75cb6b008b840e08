#!/usr/bin/env python3
"""Runs $PROGRAM on a large made-up day, killing it again and again.

Its files have to equal an undisturbed run's, and its sessions what the made-up viewers did.
An argument sets the number of viewers.
"""
import json
import os
import random
import subprocess
import sys
import time
from pathlib import Path

VIEWERS = int(sys.argv[1]) if len(sys.argv) > 1 else 3000
MIDNIGHT = 1_799_193_600  # 2027-01-06
LONG_LINE = "\0" * 5_000_000 + "\n"
rng = random.Random(1)


def line(fields, speed):
    return f'{{{fields},"speed_percent":{speed}}}\n' if speed else f"{{{fields}}}\n"


def make_inbox():
    """Writes the heartbeats, a little out of order. Returns what each viewer watched and saw."""
    arrivals, watched, seen = [], {}, {}
    for number in range(VIEWERS):
        viewer, at, position = f"viewer-{number}", MIDNIGHT + rng.randrange(4 * 3600), 0
        watched[viewer] = seen[viewer] = 0
        speeds = [None] if number % 2 else [None, 25, 100, 125, 400]
        for remaining in reversed(range(rng.randrange(1, 400))):
            action = rng.choices(["play", "pause", "skip"], [90, 7, 3])[0]
            stamp = time.strftime("%Y-%m-%dT%H:%M:%SZ", time.gmtime(at))
            state = "paused" if action == "pause" else "playing"
            fields = (f'"viewer":"{viewer}","title":"title-{number % 50}","at":"{stamp}",'
                      f'"position_ms":{position},"state":"{state}"')
            speed, arrival = rng.choice(speeds), at + rng.randrange(60)
            arrivals.append((arrival, line(fields, speed)))
            if rng.random() < 0.01:
                arrivals.append((arrival + rng.randrange(1, 60), line(fields, rng.choice(speeds))))
            at += 10
            played = 100 * (speed or 100)
            position += {"play": played, "pause": 0, "skip": 90_000}[action]
            if action == "play" and remaining:
                watched[viewer] += 10_000
                seen[viewer] += played

    arrivals.sort()
    os.mkdir("in")
    for start in range(0, len(arrivals), 250_000):
        lines = (text for _, text in arrivals[start:start + 250_000])
        Path(f"in/{start:09}.jsonl").write_text(LONG_LINE + "".join(lines) + wrong_clocks(start))
    return watched, seen


def wrong_clocks(position):
    """A quorum that's a year ahead, as at the end of a file that's sorted by time."""
    return "".join(f'{{"viewer":"{viewer}","title":"title-0","at":"2028-01-06T00:00:00Z",'
                   f'"position_ms":{position},"state":"playing"}}\n' for viewer in "xyz")


def command(out, *options):
    return [os.environ["PROGRAM"], "run", "in", out, "--until", "2027-01-07T00:00:00Z", *options]


def hours(out):
    return {path.name: path.read_bytes() for path in Path(out).glob("hours/*")}


def rejected(out):
    return {path.name: path.read_bytes() for path in Path(out).glob("rejected/*")}


def status(out):
    return json.loads(subprocess.check_output([os.environ["PROGRAM"], "status", out]))


watched, seen = make_inbox()
began = time.monotonic()
subprocess.run(command("reference"), check=True)
print(f"an undisturbed run took {time.monotonic() - began:.1f} s")

expected = hours("reference")
sessions = [json.loads(line) for contents in expected.values() for line in contents.splitlines()]
assert len(sessions) == VIEWERS
assert {session["viewer"]: session["watched_ms"] for session in sessions} == watched
assert {session["viewer"]: session["seen_ms"] for session in sessions} == seen

# Each run gets a little longer than the last, so that one finishes on any machine.
kills = 0
while True:
    run = subprocess.Popen(command("out", "--checkpoint-every", "10000"), stdout=subprocess.DEVNULL)
    try:
        assert run.wait(timeout=rng.uniform(0.5, 1) * 0.01 * (kills + 1)) == 0
        break
    except subprocess.TimeoutExpired:
        run.kill()
        run.wait()
        kills += 1
    assert hours("out").items() <= expected.items()

print(f"it was killed {kills} times")
assert kills > 0
assert hours("out") == expected
assert rejected("out") == rejected("reference") != {}
assert status("out") == status("reference")
