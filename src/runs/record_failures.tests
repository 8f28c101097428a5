// What's in the record after a run that fails or is cut short, and when the run warns of that.
import server/scenarios { CommandResult, read_file, run_command, write_file }
import ../main { warning_about, with_tool }

test "a record that's wrong or can't be read is left as it was, and nothing gets out"
    with scenarios {
  (before, path, message) = each(
    ("# Printed so far\n3x7-5\n\n5x7-1 March\n", "club/printed.txt", "line 4"),
    ("# Printed so far\r3x7-5 January\r\n\r3x7-2\n5x7-1 March\r", "club/printed.txt", "line 5"),
    ("3x7-5 January\n3x7-01 February\n", "club/printed.txt", "line 2"),
    ("", "club", "it's a folder"),
    ("", "missing/printed.txt", "no such file or folder"),
  )
  with_tool(() => {
    write_file("club/printed.txt", before)
    run = run_command("-p 2 -n 4 --stars -s 1 --record {path} --out spring")
    expect run.exit_code == 1 and run.stdout == "" and run.stderr.contains(message)
    expect read_file("club/printed.txt") == before
    expect read_file("spring/2x4-stars-1-puzzle.svg") is none
  })
}

test "a record that can't be written fails the run" with scenarios {
  with_tool(() => {
    write_file("printed.txt", "2x6-2")
    scenarios.set_disk_fault(:full)
    run = run_command("-s 1 --record printed.txt")
    expect run.exit_code == 1 and run.stdout == "" and read_file("printed.txt") == "2x6-2"
  })
}

test "whatever cuts a run short, the record keeps its lines and has all that got out"
    with scenarios {
  set_time_limit(120s)
  before = "# Printed so far\n2x6-2 February"
  after = "{before}\n3x7-43\n3x7-45\n"
  with_tool(() => {
    write_file("printed.txt", before)
    run = simulate(() => run_command("-s 43 --count 2 --record printed.txt --out spring"))
    has_picture = ["43", "45"].any(seed => read_file("spring/3x7-{seed}-puzzle.svg") is not none)
    if run.exit_code == 0 or run.stdout != "" or has_picture {
      expect read_file("printed.txt") == after
    } else {
      expect read_file("printed.txt") == before or read_file("printed.txt") == after
    }
  })
}

test "a run whose disk fails just after the record is replaced names its numbers" with scenarios {
  with_tool(() => {
    write_file("printed.txt", "3x7-5\n")
    scenarios.set_disk_fault(:error_after(1))
    run = run_command("--seed 1 --count 2 --record printed.txt")
    expect read_file("printed.txt") == "3x7-5\n3x7-1\n3x7-2\n"
    expect run == CommandResult {
      exit_code: 1,
      stderr: "tear: \"printed.txt\": the system reported an error\n"
        + warning_about("3x7-1, 3x7-2"),
    }
  })
}

// This is the exit code after a kill or a power cut.
const killed = 137

test "whatever fails, a run that has added to the record names its numbers once" with scenarios {
  set_time_limit(120s)
  with_tool(() => {
    write_file("printed.txt", "2x6-2\n")
    run = simulate(() => run_command("-s 43 --count 2 --record printed.txt --out spring"))
    if run.exit_code == 0 {
      expect run.stderr == ""
    } else if run.exit_code != killed and read_file("printed.txt") != "2x6-2\n" {
      expect run.stderr.count(warning_about("3x7-43, 3x7-45")) == 1
    }
  })
}

test "a failed run that can't have added to a record doesn't say that it may have" with scenarios {
  options = each(
    "--count 2 --out taken",
    "--count 2 --record printed.txt --seed {u64.max_value()}",
    "--record club/wrong.txt",
    "--record club",
  )
  with_tool(() => {
    write_file("taken", "")
    write_file("club/wrong.txt", "March\n")
    run = run_command(options)
    expect run.exit_code == 1 and not run.stderr.contains("may now list")
  })
}

test "a run whose record is spoiled before it can be replaced names no numbers" with scenarios {
  with_tool(() => {
    write_file("printed.txt", "2x6-2\n")
    scenarios.set_disk_fault(:slow(2s))
    run = scenarios.start_command("-s 1 --record printed.txt")
    scenarios.wait(1s)
    write_file("printed.txt", "2x6-2\nMarch\n")
    expect run.wait_for_exit(1m) == 1 and read_file("printed.txt") == "2x6-2\nMarch\n"
    expect run.stderr().contains("line 2") and not run.stderr().contains("may now list")
  })
}
