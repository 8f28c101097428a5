#!/usr/bin/env python3
# Runs the built program, $PROGRAM, with nobody reading what it prints, as after `| head`.
import os
import signal
import subprocess


def run_unread(*options):
    reader, writer = os.pipe()
    os.close(reader)
    with os.fdopen(writer) as pipe:
        command = [os.environ["PROGRAM"], "--seed", "1", *options]
        return subprocess.run(command, stdout=pipe, stderr=subprocess.PIPE, text=True)


run = run_unread("--out", "unread")
assert (run.returncode, run.stderr) == (-signal.SIGPIPE, ""), run
assert sorted(os.listdir("unread")) == ["3x7-1-key.svg", "3x7-1-puzzle.svg"]

# The closed pipe mustn't hide a picture that couldn't be saved.
os.makedirs("blocked/3x7-1-key.svg")
run = run_unread("--out", "blocked")
assert run.stderr == 'tear: "blocked/3x7-1-key.svg": it\'s a folder\n', run

# A long series is more than the output's buffer holds.
run = run_unread("--count", "60", "--record", "unread.txt", "--out", "series")
assert (run.returncode, run.stderr) == (-signal.SIGPIPE, ""), run
with open("unread.txt") as record:
    numbers = record.read().splitlines()
assert len(numbers) == 60
assert set(os.listdir("series")) == {
    f"{number}-{kind}.svg" for number in numbers for kind in ["puzzle", "key", "column"]
}
