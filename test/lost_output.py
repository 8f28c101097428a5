#!/usr/bin/env python3
# Runs the built program, $PROGRAM, with its standard output sent where the text would be lost.
import os
import subprocess
from pathlib import Path


def run_into(path, mode, *options):
    with open(path, mode) as output:
        command = [os.environ["PROGRAM"], *options]
        run = subprocess.run(command, stdout=output, stderr=subprocess.PIPE, text=True)
    return run.returncode, run.stderr.splitlines()


def warning_about(record):
    numbers = ", ".join(Path(record).read_text().splitlines())
    return f"tear: the record may now list {numbers}; delete any that you won't publish"


# A file that's open only for reading can't be written either. Not every system has /dev/full.
unwritable = [("/dev/null", "r")] + ([("/dev/full", "w")] if os.path.exists("/dev/full") else [])
lost = "The program couldn't write its standard output."
for output in unwritable:
    # The longest series is more than the output's buffer holds, and its numbers are more than a
    # log keeps of one value.
    for seed, count in [("1", "1"), (str(10**19), "60")]:
        options = ["--seed", seed, "--count", count]
        run = run_into(*output, *options)
        assert run == (101, [lost]), run
        run = run_into(*output, *options, "--record", "lost.txt")
        assert run == (101, [lost, warning_about("lost.txt")]), run
        os.remove("lost.txt")

# Replacing the record would leave standard output going to a file with no name.
Path("printed.txt").write_text("3x7-5 January\n")
run = run_into("printed.txt", "a", "--seed", "1", "--record", "printed.txt", "--out", "spring")
assert run == (1, ["tear: standard output is the record, so the text would be lost"]), run
assert Path("printed.txt").read_text() == "3x7-5 January\n" and not os.path.exists("spring")

# That's so whichever name either has.
os.symlink("printed.txt", "linked.txt")
os.link("printed.txt", "twin.txt")
for output in ["printed.txt", "linked.txt", "twin.txt"]:
    for record in ["./printed.txt", "linked.txt", "twin.txt"]:
        assert run_into(output, "a", "--record", record) == run, (output, record)
        assert Path(record).read_text() == "3x7-5 January\n"

# Any other file gets the text, even one that's named like a picture.
os.mkdir("spring")
taken = 'tear: "spring/3x7-1-key.svg (standard output)": it already exists'
for output, expected in [("spring/text.txt", (0, [])), ("spring/3x7-1-key.svg", (1, [taken]))]:
    run = run_into(output, "w", "--seed", "1", "--out", "spring")
    assert run == expected, run
    assert "To make it again" in Path(output).read_text()
