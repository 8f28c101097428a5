// What --face-up changes, for a lone puzzle and for a series.
import server/scenarios { CommandResult, read_file, run_command, write_file }
import ../main { as_face_up, plain_runs, saved_lines, with_tool }
import ../maker
import ../pages
import ../samples { recipe_of }

test "--face-up prints the first puzzle that needs no flip, and says so" with scenarios {
  expected = """
    Tear Into Equal Shapes

    Tear this sheet along its perforations into three pieces of the same shape.
    Use all 21 stamps. Each piece must hold together by the sides of its stamps.
    A piece may be turned to match another, but not flipped over.
    There is only one way to do it.

      # # #
      # # # # # #
        # # # # #
        # # # #
        # # #

    Each of the three pieces has 7 stamps.

      A A A
      A A A B B B
        A C B B B
        C C C B
        C C C

    To make it again: tear --pieces 3 --size 7 --face-up --seed 10

    """
  with_tool(() => {
    expect run_command("--face-up --seed 6 --answer") == CommandResult { stdout: expected }
  })
}

test "--face-up keeps a seed's puzzle, and its last line makes that again" with scenarios {
  (options, given, used) = each(
    ("--answer", 1, 1),
    ("--pieces 4 --size 6 --stars --answer", 17, 17),
    ("--pieces 4 --size 4 --answer", 37, 37),  // A series would pass over this near rectangle.
    ("--answer", 17, 19),  // The stars of seed 17 rule out only a division that needs a flip.
  )
  with_tool(() => {
    run = run_command("{options} --face-up --seed {given}")
    expect run == CommandResult { stdout: as_face_up(options, used) }
    (_, some(again)) = run.stdout.cut_text("again: tear ") else panic("no last line")
    expect run_command("--answer {again.trim()}") == run
  })
}

test "--face-up saves two pictures under the seed that was used, and no column" with scenarios {
  with_tool(() => {
    saved = saved_lines("3x7-4", ["puzzle", "key"])
    expect run_command("--face-up --seed 2 --answer --out spring")
      == CommandResult { stdout: as_face_up("--answer", 4) + saved }
    expect read_file("spring/3x7-4-puzzle.svg")?.contains("but not flipped over") == true
    expect read_file("spring/3x7-4-column.svg") is none

    expect run_command("--seed 4 --out plain").exit_code == 0
    expect read_file("spring/3x7-4-key.svg") == read_file("plain/3x7-4-key.svg")
  })
}

test "a face-up key doesn't count the ways that need a flip" with scenarios {
  (options, number, ways) = each(
    ("--face-up --seed 15", "4x6-stars-15", "1 other way"),
    ("--seed 15", "4x6-stars-15", "3 other ways"),
    ("--face-up --seed 59 --count 2", "4x6-stars-59", "2 other ways"),
    ("--face-up --seed 59 --count 2", "4x6-stars-61", "4 other ways"),
  )
  sentence = "The stars rule out {ways} to tear the sheet into equal shapes."
  with_tool(() => {
    run = run_command("--pieces 4 --size 6 --stars {options} --answer --out spring")
    expect run.exit_code == 0 and run.stdout.contains(sentence)
    expect read_file("spring/{number}-key.svg")?.contains(sentence) == true
  })
}

test "a series is face up without a record too" with scenarios {
  with_tool(() => {
    expect run_command("--face-up --seed 2 --count 2").stdout
      == [4, 5].map(seed => as_face_up("", seed)).join("\n")
  })
}

test "a record can mix puzzles that are face up with others" with scenarios {
  before = "3x7-5 January\n3x7-2 February\n"
  with_tool(() => {
    write_file("printed.txt", before)
    printed = [25, 26, 29].map(seed => {
      as_face_up("", seed) + saved_lines("3x7-{seed}", ["puzzle", "key", "column"])
    })

    expect run_command("--face-up --seed 25 --count 3 --record printed.txt --out year")
      == CommandResult { stdout: printed.join("\n") }
    expect run_command("--seed 29 --record printed.txt") == plain_runs("", [30])
    expect read_file("printed.txt") == "{before}3x7-25\n3x7-26\n3x7-29\n3x7-30\n"

    // February's answer has a flipped piece.
    february = recipe_of(3, 7, 2)
    march = maker.make(recipe_of(3, 7, 25)).face_up() else panic("it needs a flip")
    last_time = pages.LastTime { solved: maker.make(february), sheet_number: "3x7-2" }
    expect read_file("year/3x7-25-column.svg") == pages.column(march.question, "3x7-25", last_time)
  })
}
