// What a run does when a picture can't be saved.
import server/scenarios { CommandResult, read_file, run_command, write_file }
import ../main { plain_runs, saved_lines, warning_about, with_tool }

test "if --out names a file, the text is still printed, and the error is given once"
    with scenarios {
  with_tool(() => {
    write_file("taken", "")
    stderr = "tear: \"taken\": it isn't a folder\n"
    expect run_command("-s 1 --out taken")
      == CommandResult { ..plain_runs("", [1]), exit_code: 1, stderr }
    expect run_command("-s 43 --count 2 --out taken")
      == CommandResult { ..plain_runs("", [43, 45]), exit_code: 1, stderr }
  })
}

test "a series whose pictures can't be saved is still recorded, and names its numbers"
    with scenarios {
  (has_record, first, second, out, contents) =
    each((false, 43, 45, "taken", ""), (true, 1, 2, "afile", "not a folder\n"))
  before = if has_record { "3x7-5 January\n" } else { "" }
  with_tool(() => {
    if has_record { write_file("printed.txt", before) }
    write_file(out, contents)
    expect run_command("--seed {first} --count 2 --record printed.txt --out {out}")
      == CommandResult {
        exit_code: 1,
        stdout: plain_runs("", [first, second]).stdout,
        stderr: "tear: \"{out}\": it isn't a folder\n" + warning_about("3x7-{first}, 3x7-{second}"),
      }

    expect read_file("printed.txt") == "{before}3x7-{first}\n3x7-{second}\n"
  })
}

test "a picture that can't be saved doesn't stop the rest of a series" with scenarios {
  with_tool(() => {
    write_file("spring/3x7-43-key.svg/taken", "")
    printed = [
      plain_runs("", [43]).stdout + saved_lines("3x7-43", ["puzzle"]),
      plain_runs("", [45]).stdout + saved_lines("3x7-45", ["puzzle", "key", "column"]),
    ]

    expect run_command("-s 43 --count 2 --out spring") == CommandResult {
      exit_code: 1,
      stdout: printed.join("\n"),
      stderr: "tear: \"spring/3x7-43-key.svg\": it's a folder\n",
    }

    expect read_file("spring/3x7-45-key.svg") is not none
  })
}

test "a picture never replaces the record" with scenarios {
  out = each("spring", "./spring")
  with_tool(() => {
    write_file("spring/3x7-1-key.svg", "2x6-2\n")
    run = run_command("-s 1 --record spring/3x7-1-key.svg --out {out}")
    expect run.exit_code == 1 and run.stderr.contains("(the record)")
    expect run.stdout == plain_runs("", [1]).stdout + saved_lines("3x7-1", ["puzzle"])
    expect run.stderr.ends_with(warning_about("3x7-1"))
    expect read_file("spring/3x7-1-key.svg") == "2x6-2\n3x7-1\n"
  })
}
