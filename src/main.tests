// These tests run the real main on a simulated machine.
import server/scenarios { CommandResult, check_concurrent, read_file, run_command, write_file }
import ./maker { Recipe }
import ./pages
import ./plain_text
import ./samples { recipe_of }

fn with_tool(scene: fn()) { scenarios.run(main, autostart: false, scene) }

test "a puzzle is printed without its answer" with scenarios {
  expected = """
    Tear Into Equal Shapes

    Tear this sheet along its perforations into two pieces of the same shape.
    Use all 10 stamps. Each piece must hold together by the sides of its stamps.
    A piece may be turned or flipped over to match another.
    There is only one way to do it.

        # #
      # #
      # # #
          # #
            #

    To make it again: tear --pieces 2 --size 5 --seed 2

    """
  with_tool(() => {
    expect run_command("-p 2 -n 5 -s 2") == CommandResult { stdout: expected }
  })
}

test "a puzzle with stars is printed with their rule, and its answer on request" with scenarios {
  expected = """
    Each piece must have exactly one star, which can be anywhere in it.
    There is only one way to do it.

                #
        # # * # # *
      # # # * # # #
        # # # # # #
                  #

    Each of the three pieces has 7 stamps.
    The stars rule out 1 other way to tear the sheet into equal shapes.

                A
        B B B*B A A*
      C C B C*B B A
        C C C C A A
                  A

    To make it again: tear --pieces 3 --size 7 --stars --seed 1

    """
  with_tool(() => {
    expect run_command("--stars --seed 1 --answer").stdout.ends_with(expected)
  })
}

test "the last line makes a random puzzle again" with scenarios {
  with_tool(() => {
    first = run_command("--stars")
    (_, some(options)) = first.stdout.cut_text("again: tear ") else panic("no last line")
    expect run_command(options.trim()) == first
  })
}

test "runs without a seed make different puzzles" with scenarios {
  with_tool(() => {
    var printed = Set<Text>()
    for _ in 0..5 {
      printed.add(run_command("").stdout.cut_text("To make it again").0)
    }

    expect printed.size > 1
  })
}

test "a number that's out of range is refused" with scenarios {
  (arguments, message) = each(
    ("-p 1", "--pieces must be 2 to 4"),
    ("-p 5", "--pieces must be 2 to 4"),
    ("-n 3", "--size must be 4 to 16"),
    ("-n 17", "--size must be 4 to 16"),
    ("--count 0", "--count must be 1 to 60"),
    ("--count 61", "--count must be 1 to 60"),
    ("-s -1", "--seed is out of range"),
  )
  with_tool(() => {
    expect run_command(arguments)
      == CommandResult { exit_code: 2, stderr: "tear: {message} (see --help)\n" }
  })
}

test "--out makes the folder and saves both pictures" with scenarios {
  with_tool(() => {
    run = run_command("-p 2 -n 5 -s 2 --out spring/issue")
    expect run.exit_code == 0
      and run.stdout.ends_with("Saved 2x5-2-puzzle.svg\nSaved 2x5-2-key.svg\n")
    for (name, title) in [("puzzle", "Shapes</title>"), ("key", "The Key</title>")] {
      svg = read_file("spring/issue/2x5-2-{name}.svg") else panic("it wasn't saved")
      expect svg.contains(title) and svg.contains("Sheet 2x5-2")
    }
  })
}

test "--out saves the puzzle that's printed, and keeps the answer to the key" with scenarios {
  solved = maker.make(recipe_of(4, 6, 3, needs_stars: true))
  name = "4x6-stars-3"
  with_tool(() => {
    plain = run_command("-p 4 -n 6 --stars -s 3").stdout
    expect plain.contains(plain_text.puzzle(solved.question))
    expect run_command("-p 4 -n 6 --stars -s 3 --out spring").stdout
      == "{plain}Saved {name}-puzzle.svg\nSaved {name}-key.svg\n"
    expect read_file("spring/{name}-puzzle.svg") == pages.puzzle(solved.question, name)
    expect read_file("spring/{name}-key.svg") == pages.key(solved, name)
  })
}

test "a picture that can't be saved is reported" with scenarios {
  with_tool(() => {
    write_file("taken", "")
    run = run_command("-s 1 --out taken")
    expect run.exit_code == 1 and run.stdout == run_command("-s 1").stdout
    expect run.stderr.starts_with("tear: \"taken\": ")
  })
}

// Returns what plain runs print for these seeds, with an empty line between them.
fn plain_runs(options: Str, seeds: [Int]) -> CommandResult {
  CommandResult {
    stdout: seeds.map(seed => run_command("{options} -s {seed}".trim()).stdout).join("\n"),
  }
}

test "a series passes over a repeated sheet, a repeated piece and a near rectangle" with scenarios {
  with_tool(() => {
    expect run_command("--stars --seed 26 --count 3") == plain_runs("--stars", [26, 27, 29])
    expect run_command("--seed 43 --count 2 --answer") == plain_runs("--answer", [43, 45])
    expect run_command("--pieces 2 --seed 42 --count 1") == plain_runs("--pieces 2", [43])
    expect run_command("--pieces 2 --seed 42").stdout.ends_with("--seed 42\n")
  })
}

test "a series that runs out prints and saves nothing" with scenarios {
  stderr = "tear: ran out of new sheets: found 1 of 2 puzzles; larger pieces give more sheets\n"
  with_tool(() => {
    expect run_command("--pieces 2 --size 4 --stars --seed 1 --count 2 --out spring")
      == CommandResult { exit_code: 1, stderr }
    expect read_file("spring/2x4-stars-1-puzzle.svg") is none
  })
}

test "a picture that can't be saved doesn't stop the rest of a series" with scenarios {
  with_tool(() => {
    write_file("spring/3x7-43-key.svg/taken", "")
    run = run_command("-s 43 --count 2 --out spring")
    expect run.exit_code == 1 and run.stderr == "tear: \"spring/3x7-43-key.svg\": it's a folder\n"
    expect run.stdout.contains("--seed 43\nSaved 3x7-43-puzzle.svg\n\nTear Into")
    expect read_file("spring/3x7-45-key.svg") is not none

    write_file("taken", "")
    blocked = run_command("-s 43 --count 2 --out taken")
    expect blocked.exit_code == 1 and blocked.stderr.lines().size == 1
    expect blocked.stdout == plain_runs("", [43, 45]).stdout
  })
}

test "each run follows the record, and adds its numbers to it" with scenarios {
  before = "# Printed so far\r\n3x7-5 January\r\n\r\n2x6-2 February, for juniors"
  with_tool(() => {
    write_file("printed.txt", before)
    expect run_command("--seed 27 --record printed.txt") == plain_runs("", [28])
    expect run_command("--seed 27 --record printed.txt") == plain_runs("", [29])
    expect run_command("--size 4 --seed 6 --count 2 --record printed.txt")
      == plain_runs("--size 4", [7, 9])
    expect read_file("printed.txt") == "{before}\n3x7-28\n3x7-29\n3x4-7\n3x4-9\n"
  })
}

test "a record with old Mac line ends is followed, and keeps its bytes" with scenarios {
  before = each("3x7-1 Jan\r3x7-2 Feb\r", "# Printed so far\r3x7-1 Jan\r3x7-2 Feb\r")
  with_tool(() => {
    write_file("printed.txt", before)
    expect run_command("--seed 2 --record printed.txt") == plain_runs("", [3])
    expect run_command("--seed 1 --record printed.txt") == plain_runs("", [4])
    expect read_file("printed.txt") == "{before}3x7-3\n3x7-4\n"
  })
}

test "a missing record is made, unless the series runs out" with scenarios {
  with_tool(() => {
    expect run_command("-p 2 -n 4 --stars -s 1 --count 2 --record printed.txt").exit_code == 1
    expect read_file("printed.txt") is none
    expect run_command("--stars -s 26 --record printed.txt") == plain_runs("--stars", [26])
    expect read_file("printed.txt") == "3x7-stars-26\n"
  })
}

test "a series that fails prints nothing, saves nothing and leaves the record" with scenarios {
  (before, path, message) = each(
    ("# Printed so far\n3x7-5\n\n5x7-1 March\n", "club/printed.txt", "line 4"),
    ("# Printed so far\r3x7-5 January\r\n\r3x7-2\n5x7-1 March\r", "club/printed.txt", "line 5"),
    ("2x4-stars-2 January", "club/printed.txt", "ran out"),
    ("", "club", "it's a folder"),
    ("", "missing/printed.txt", "no such file or folder"),
  )
  with_tool(() => {
    write_file("club/printed.txt", before)
    run = run_command("-p 2 -n 4 --stars -s 1 --record {path} --out spring")
    expect run.exit_code == 1 and run.stdout == "" and run.stderr.contains(message)
    expect read_file("club/printed.txt") == before
    expect read_file("spring/2x4-stars-1-puzzle.svg") is none
  })
}

test "a series is still printed and recorded if its pictures can't be saved" with scenarios {
  with_tool(() => {
    write_file("taken", "")
    run = run_command("-s 43 --count 2 --record printed.txt --out taken")
    expect run.exit_code == 1 and run.stdout == plain_runs("", [43, 45]).stdout
    expect read_file("printed.txt") == "3x7-43\n3x7-45\n"
  })
}

fn warning_about(numbers: Str) -> Text {
  "tear: the record may now list {numbers}; delete any that you won't publish\n"
}

test "a run whose pictures can't be saved names the numbers that it recorded" with scenarios {
  with_tool(() => {
    write_file("printed.txt", "3x7-5 January\n")
    write_file("afile", "not a folder\n")
    expect run_command("--seed 1 --count 2 --record printed.txt --out afile") == CommandResult {
      exit_code: 1,
      stdout: plain_runs("", [1, 2]).stdout,
      stderr: "tear: \"afile\": it isn't a folder\n" + warning_about("3x7-1, 3x7-2"),
    }
  })
}

test "a run whose disk fails just after the record is replaced names its numbers" with scenarios {
  with_tool(() => {
    write_file("printed.txt", "3x7-5\n")
    scenarios.set_disk_fault(:error_after(1))
    run = run_command("--seed 1 --count 2 --record printed.txt")
    expect read_file("printed.txt") == "3x7-5\n3x7-1\n3x7-2\n"
    expect run == CommandResult {
      exit_code: 1,
      stderr: "tear: \"printed.txt\": the system reported an error\n"
        + warning_about("3x7-1, 3x7-2"),
    }
  })
}

test "a picture never replaces the record" with scenarios {
  with_tool(() => {
    write_file("spring/3x7-1-key.svg", "2x6-2\n")
    run = run_command("-s 1 --record spring/3x7-1-key.svg --out ./spring")
    expect run.exit_code == 1 and run.stderr.contains("the record")
    expect read_file("spring/3x7-1-key.svg") == "2x6-2\n3x7-1\n"
  })
}

test "two runs that share a record take turns" with scenarios {
  has_record = each(false, true)
  with_tool(() => {
    if has_record { write_file("printed.txt", "2x6-2") }
    check_concurrent("-s 1 --record printed.txt", "-s 1 --count 2 --record printed.txt")
  })
}

test "whatever cuts a run short, the record keeps its lines and has all that got out"
    with scenarios {
  set_time_limit(120s)
  before = "# Printed so far\n2x6-2 February"
  after = "{before}\n3x7-43\n3x7-45\n"
  with_tool(() => {
    write_file("printed.txt", before)
    run = simulate(() => run_command("-s 43 --count 2 --record printed.txt --out spring"))
    has_picture = ["43", "45"].any(seed => read_file("spring/3x7-{seed}-puzzle.svg") is not none)
    if run.exit_code == 0 or run.stdout != "" or has_picture {
      expect read_file("printed.txt") == after
    } else {
      expect read_file("printed.txt") == before or read_file("printed.txt") == after
    }
  })
}

// This is the exit code after a kill or a power cut.
const killed = 137

test "whatever fails, a run that has added to the record names its numbers once" with scenarios {
  set_time_limit(120s)
  with_tool(() => {
    write_file("printed.txt", "2x6-2\n")
    run = simulate(() => run_command("-s 43 --count 2 --record printed.txt --out spring"))
    if run.exit_code == 0 {
      expect run.stderr == ""
    } else if run.exit_code != killed and read_file("printed.txt") != "2x6-2\n" {
      expect run.stderr.count(warning_about("3x7-43, 3x7-45")) == 1
    }
  })
}

test "a failed run that can't have added to a record doesn't say that it may have" with scenarios {
  options = each(
    "--count 2 --out taken",
    "--count 2 --record printed.txt --seed {u64.max_value()}",
    "--record club/wrong.txt",
    "--record club",
  )
  with_tool(() => {
    write_file("taken", "")
    write_file("club/wrong.txt", "March\n")
    run = run_command(options)
    expect run.exit_code == 1 and not run.stderr.contains("may now list")
  })
}

test "a run whose record is spoiled before it can be replaced names no numbers" with scenarios {
  with_tool(() => {
    write_file("printed.txt", "2x6-2\n")
    scenarios.set_disk_fault(:slow(2s))
    run = scenarios.start_command("-s 1 --record printed.txt")
    scenarios.wait(1s)
    write_file("printed.txt", "2x6-2\nMarch\n")
    expect run.wait_for_exit(1m) == 1 and read_file("printed.txt") == "2x6-2\nMarch\n"
    expect run.stderr().contains("line 2") and not run.stderr().contains("may now list")
  })
}

test "a record that can't be written fails the run" with scenarios {
  with_tool(() => {
    write_file("printed.txt", "2x6-2")
    scenarios.set_disk_fault(:full)
    run = run_command("-s 1 --record printed.txt")
    expect run.exit_code == 1 and run.stdout == "" and read_file("printed.txt") == "2x6-2"
  })
}

test "a series saves columns, each with the answer to the puzzle before it" with scenarios {
  with_tool(() => {
    write_file("printed.txt", "3x7-5 January\n2x6-2\n3x7-28\n3x7-29\n# Spring\n")
    run = run_command("--pieces 3 --size 4 --seed 6 --count 2 --record printed.txt --out spring")

    var last = recipe_of(3, 7, 29)
    var printed = List<Text>()
    for seed in [u64(7), 9] {
      saved = ["puzzle", "key", "column"].map(kind => "Saved 3x4-{seed}-{kind}.svg\n")
      printed.push(run_command("-n 4 -s {seed} --out plain").stdout + saved[2])
      expect printed.last()?.ends_with(saved.join("")) == true
      expect read_file("plain/3x4-{seed}-column.svg") is none
      for name in ["3x4-{seed}-puzzle.svg", "3x4-{seed}-key.svg"] {
        expect read_file("spring/{name}") == read_file("plain/{name}")
      }

      recipe = Recipe { ..last, piece_size: 4, seed }
      last_time = pages.LastTime { solved: maker.make(last), sheet_number: last.sheet_number() }
      expect read_file("spring/3x4-{seed}-column.svg")
        == pages.column(maker.make(recipe).question, "3x4-{seed}", last_time)
      last = recipe
    }

    expect run == CommandResult { stdout: printed.join("\n") }
  })
}

test "the first column of all has no answer" with scenarios {
  option = each("--count 1", "--record new.txt")
  with_tool(() => {
    expect run_command("-s 1 {option} --out spring").exit_code == 0
    expect read_file("spring/3x7-1-column.svg")?.contains("Last time") == false
  })
}

// Returns what a plain run prints for this seed, with the two lines that --face-up changes.
fn as_face_up(options: Str, seed: Int) -> Text {
  plain_runs(options, [seed]).stdout
    .replace(
      "turned or flipped over to match another.",
      "turned to match another, but not flipped over.",
    )
    .replace("--seed", "--face-up --seed")
}

test "--face-up prints the first puzzle that needs no flip, and says so" with scenarios {
  expected = """
    Tear Into Equal Shapes

    Tear this sheet along its perforations into three pieces of the same shape.
    Use all 21 stamps. Each piece must hold together by the sides of its stamps.
    A piece may be turned to match another, but not flipped over.
    There is only one way to do it.

      # # #
      # # # # # #
        # # # # #
        # # # #
        # # #

    Each of the three pieces has 7 stamps.

      A A A
      A A A B B B
        A C B B B
        C C C B
        C C C

    To make it again: tear --pieces 3 --size 7 --face-up --seed 10

    """
  with_tool(() => {
    expect run_command("--face-up --seed 6 --answer") == CommandResult { stdout: expected }
  })
}

test "--face-up keeps a seed's puzzle, and its last line makes that again" with scenarios {
  (options, given, used) = each(
    ("--answer", 1, 1),
    ("--pieces 4 --size 6 --stars --answer", 17, 17),
    ("--pieces 4 --size 4 --answer", 37, 37),  // A series would pass over this near rectangle.
    ("--answer", 17, 19),  // The stars of seed 17 rule out only a division that needs a flip.
  )
  with_tool(() => {
    run = run_command("{options} --face-up --seed {given}")
    expect run == CommandResult { stdout: as_face_up(options, used) }
    (_, some(again)) = run.stdout.cut_text("again: tear ") else panic("no last line")
    expect run_command("--answer {again.trim()}") == run
  })
}

test "--face-up saves two pictures under the seed that was used, and no column" with scenarios {
  with_tool(() => {
    saved = "Saved 3x7-4-puzzle.svg\nSaved 3x7-4-key.svg\n"
    expect run_command("--face-up --seed 2 --answer --out spring")
      == CommandResult { stdout: as_face_up("--answer", 4) + saved }
    expect read_file("spring/3x7-4-puzzle.svg")?.contains("but not flipped over") == true
    expect read_file("spring/3x7-4-column.svg") is none

    expect run_command("--seed 4 --out plain").exit_code == 0
    expect read_file("spring/3x7-4-key.svg") == read_file("plain/3x7-4-key.svg")
  })
}

test "a face-up key doesn't count the ways that need a flip" with scenarios {
  (options, number, ways) = each(
    ("--face-up --seed 15", "4x6-stars-15", "1 other way"),
    ("--seed 15", "4x6-stars-15", "3 other ways"),
    ("--face-up --seed 59 --count 2", "4x6-stars-59", "2 other ways"),
    ("--face-up --seed 59 --count 2", "4x6-stars-61", "4 other ways"),
  )
  sentence = "The stars rule out {ways} to tear the sheet into equal shapes."
  with_tool(() => {
    run = run_command("--pieces 4 --size 6 --stars {options} --answer --out spring")
    expect run.exit_code == 0 and run.stdout.contains(sentence)
    expect read_file("spring/{number}-key.svg")?.contains(sentence) == true
  })
}

test "a record can mix puzzles that are face up with others" with scenarios {
  before = "3x7-5 January\n3x7-2 February\n"
  with_tool(() => {
    write_file("printed.txt", before)
    printed = [25, 26, 29].map(seed => {
      saved = ["puzzle", "key", "column"].map(kind => "Saved 3x7-{seed}-{kind}.svg\n")
      as_face_up("", seed) + saved.join("")
    })

    expect run_command("--face-up --seed 25 --count 3 --record printed.txt --out year")
      == CommandResult { stdout: printed.join("\n") }
    expect run_command("--seed 29 --record printed.txt") == plain_runs("", [30])
    expect read_file("printed.txt") == "{before}3x7-25\n3x7-26\n3x7-29\n3x7-30\n"

    // February's answer has a flipped piece.
    february = recipe_of(3, 7, 2)
    march = maker.make(Recipe { ..february, seed: 25 }).face_up() else panic("it needs a flip")
    last_time = pages.LastTime { solved: maker.make(february), sheet_number: "3x7-2" }
    expect read_file("year/3x7-25-column.svg") == pages.column(march.question, "3x7-25", last_time)
  })
}

test "a series is face up without a record too" with scenarios {
  with_tool(() => {
    expect run_command("--face-up --seed 2 --count 2").stdout
      == [4, 5].map(seed => as_face_up("", seed)).join("\n")
  })
}

test "a face-up run that runs out prints, saves and records nothing" with scenarios {
  set_time_limit(120s)
  (option, count) = each(("", 1), (" --record printed.txt", 1), (" --count 2", 2))
  stderr = "tear: ran out of new sheets: found 0 of {count} puzzles; few face-up sheets need stars, so try without --stars\n"
  with_tool(() => {
    expect run_command("--pieces 2 --size 4 --stars --face-up --seed 1 --out spring{option}")
      == CommandResult { exit_code: 1, stderr }
    expect read_file("spring/2x4-stars-1-puzzle.svg") is none and read_file("printed.txt") is none
  })
}

test "every kind of run that runs out gives the advice that suits its options" with scenarios {
  (stars, face_up) = (each("", "--stars"), each("", "--face-up"))
  (kind, wanted) = each(("", 1), ("--count 3", 3), ("--count 2 --record printed.txt", 2))
  options = "--pieces {each(2..5)} {stars} {face_up} --seed {u64.max_value()}"
  advice = if stars != "" and face_up != "" {
    "few face-up sheets need stars, so try without --stars"
  } else {
    "larger pieces give more sheets"
  }

  with_tool(() => {
    // There's just one seed to try.
    found = run_command(options).stdout.count("To make it again")
    stderr = "tear: ran out of new sheets: found {found} of {wanted} puzzles; {advice}\n"
    if found < wanted {
      expect run_command("{options} {kind}") == CommandResult { exit_code: 1, stderr }
    }
  })
}
