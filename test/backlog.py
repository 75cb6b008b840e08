#!/usr/bin/env python3
"""Gives $PROGRAM four sources' files for the same hours, and checks that more take no more memory.

An argument sets the hours of the longer backlog.
"""
import json
import os
import shutil
import subprocess
import sys
import time
from pathlib import Path

FEW_HOURS = 12  # The allocator's peak takes about a dozen checkpoints to level off.
MANY_HOURS = int(sys.argv[1]) if len(sys.argv) > 1 else 48
MIDNIGHT = 1_799_193_600  # 2027-01-06

# Each source's viewers. Some are in two sources, and one source is much smaller than the rest.
AUDIENCES = {"east": range(100), "mirror": range(50, 150), "north": range(150, 155),
             "west": range(155, 255)}
VIEWERS = 255


def make_inbox(hours, seconds_per_file):
    for source, audience in AUDIENCES.items():
        os.makedirs(f"in/{source}")
        for start in range(0, hours * 3600, seconds_per_file):
            with open(f"in/{source}/{start:09}.jsonl", "w") as file:
                for at in range(start, start + seconds_per_file, 10):
                    stamp = time.strftime("%Y-%m-%dT%H:%M:%SZ", time.gmtime(MIDNIGHT + at))
                    rest = (f'","title":"hour-{at // 3600}","at":"{stamp}",'
                            f'"position_ms":{at % 3600 * 1000},"state":"playing"}}\n')
                    file.write("".join(f'{{"viewer":"viewer-{n}{rest}' for n in audience))


def peak_memory(hours, seconds_per_file):
    make_inbox(hours, seconds_per_file)
    began = time.monotonic()
    run = subprocess.Popen([os.environ["PROGRAM"], "run", "in", "out", "--sources",
                            ",".join(AUDIENCES), "--until", "2028-01-01T00:00:00Z"],
                           stdout=subprocess.PIPE)
    counts = json.load(run.stdout)
    _, status, usage = os.wait4(run.pid, 0)
    print(f"{hours} hours in files of {seconds_per_file} s: {counts['lines']} lines, "
          f"{time.monotonic() - began:.1f} s, {usage.ru_maxrss // 1000} MB")

    assert status == 0 and counts["late"] == 0 and counts["accepted"] == hours * 360 * VIEWERS
    assert len(os.listdir("out/hours")) == hours
    for path in Path("out/hours").iterdir():
        watched = [json.loads(line)["watched_ms"] for line in path.read_text().splitlines()]
        assert watched == [3_590_000] * VIEWERS
    shutil.rmtree("in")
    shutil.rmtree("out")
    return usage.ru_maxrss


assert peak_memory(MANY_HOURS, 900) < 1.5 * peak_memory(FEW_HOURS, 900)
assert peak_memory(MANY_HOURS, MANY_HOURS * 3600) < 1.5 * peak_memory(FEW_HOURS, FEW_HOURS * 3600)
