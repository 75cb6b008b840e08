#!/usr/bin/env python3
"""Renames files into a large inbox, in order, while $PROGRAM lists it. None may come out late."""
import json
import os
import subprocess
import time
from pathlib import Path

TEN = 1_799_229_600  # 2027-01-06T10:00:00Z
OLD_FILES, NEW_FILES, TRIES = 35_000, 96, 5


def write(folder, number, ending):
    stamps = [time.strftime("%Y-%m-%dT%H:%M:%SZ", time.gmtime(TEN + (15 * number + minutes) * 60))
              for minutes in (0, 10)]
    path = Path(f"{folder}/{number:06}{ending}")
    path.write_text("".join(f'{{"viewer":"{viewer}","title":"dune","at":"{stamp}",'
                            '"position_ms":0,"state":"playing"}\n'
                            for stamp in stamps for viewer in "abc"))
    return path


def check(inbox, folder, *options):
    out = f"{inbox}-out"
    command = [os.environ["PROGRAM"], "run", inbox, out, *options]
    os.makedirs(folder)
    for number in range(OLD_FILES):
        write(folder, number, ".jsonl")
    subprocess.run(command, check=True)

    for first in range(OLD_FILES, OLD_FILES + TRIES * NEW_FILES, NEW_FILES):
        waiting = [write(folder, first + i, ".jsonl.tmp") for i in range(NEW_FILES)]
        run = subprocess.Popen(command)
        for path in waiting:
            path.rename(path.with_suffix(""))
            time.sleep(0.002)  # So that they're still arriving when the run lists them.
        assert run.wait() == 0
        subprocess.run(command, check=True)

        totals = json.loads(subprocess.check_output([command[0], "status", out]))["totals"]
        assert totals["late"] == 0 and totals["accepted"] == 6 * (first + NEW_FILES), totals


check("plain", "plain")
check("many", "many/east", "--sources", "east")
