#!/usr/bin/env python3
# Runs the built program, $PROGRAM, for the longest series, after a record of 500 default puzzles.
import os
import resource
import subprocess
from pathlib import Path

before = [f"3x7-{seed}" for seed in range(500)]
record = Path("long.txt")
record.write_text("\n".join(before))

# This is the slowest start, since every recorded seed is tried again.
command = [os.environ["PROGRAM"], "--seed", "0", "--count", "60", "--record", record]
printed = subprocess.run(command, check=True, stdout=subprocess.PIPE, text=True).stdout
seeds = [line.split()[-1] for line in printed.splitlines() if line.startswith("To make it again")]
assert len(seeds) == 60 and int(seeds[0]) >= 500, seeds
assert record.read_text().splitlines() == before + [f"3x7-{seed}" for seed in seeds]

# The record should cost about a second at most, and this run makes as many puzzles again.
usage = resource.getrusage(resource.RUSAGE_CHILDREN)
assert usage.ru_utime + usage.ru_stime < 2, usage
