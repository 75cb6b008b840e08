#!/usr/bin/env python3
"""Gives $PROGRAM 200 MB in lines of each kind and length, and checks how much memory it takes."""
import json
import os
import resource
import shutil
import subprocess

TOTAL_BYTES = 200_000_000
MOST_MEMORY = 150_000_000
BEAT = b'{"viewer":"a","title":"t","at":"2027-01-06T10:00:00Z","position_ms":0,"state":"paused"}'


def run(*options):
    return json.loads(subprocess.check_output([os.environ["PROGRAM"], "run", "in", "out", *options]))


def check(start, filler, length, counted_as, total=TOTAL_BYTES):
    os.mkdir("in")
    run("--until", "2027-01-07T00:00:00Z")  # This makes BEAT late.
    lines = total // length
    with open("in/1.jsonl", "wb") as file:
        for _ in range(lines):
            file.write(start)
            # In pieces, since this script's own memory counts toward its child's.
            for at in range(len(start), length, 1 << 20):
                file.write(filler * min(length - at, 1 << 20))
            file.write(b"\n")
        file.truncate(file.tell() - 1)

    counts = run()
    memory = resource.getrusage(resource.RUSAGE_CHILDREN).ru_maxrss * 1024
    print(f"lines of {length} bytes of {filler}: the peak so far is {memory // 1_000_000} MB")
    assert memory < MOST_MEMORY
    assert counts["lines"] == counts[counted_as] == lines
    shutil.rmtree("in")
    shutil.rmtree("out")


for length in [TOTAL_BYTES, 1_000_000, 16_385]:
    for start, filler in [(b"", b"\0"), (b"", b" "), (BEAT, b" ")]:
        check(start, filler, length, "rejected")

# The longest lines that are kept whole. A zero byte is written as six.
check(BEAT, b" ", 16_384, "late")
check(b"", b"\0", 16_384, "rejected", TOTAL_BYTES // 6)
