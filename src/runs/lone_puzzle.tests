// What a run prints for one puzzle, and which options it refuses.
import server/scenarios { CommandResult, run_command }
import ../main { with_tool }

test "a puzzle is printed without its answer" with scenarios {
  expected = """
    Tear Into Equal Shapes

    Tear this sheet along its perforations into two pieces of the same shape.
    Use all 10 stamps. Each piece must hold together by the sides of its stamps.
    A piece may be turned or flipped over to match another.
    There is only one way to do it.

        # #
      # #
      # # #
          # #
            #

    To make it again: tear --pieces 2 --size 5 --seed 2

    """
  with_tool(() => {
    expect run_command("-p 2 -n 5 -s 2") == CommandResult { stdout: expected }
  })
}

test "a puzzle with stars is printed with their rule, and its answer on request" with scenarios {
  expected = """
    Each piece must have exactly one star, which can be anywhere in it.
    There is only one way to do it.

                #
        # # * # # *
      # # # * # # #
        # # # # # #
                  #

    Each of the three pieces has 7 stamps.
    The stars rule out 1 other way to tear the sheet into equal shapes.

                A
        B B B*B A A*
      C C B C*B B A
        C C C C A A
                  A

    To make it again: tear --pieces 3 --size 7 --stars --seed 1

    """
  with_tool(() => {
    expect run_command("--stars --seed 1 --answer").stdout.ends_with(expected)
  })
}

test "the last line makes a random puzzle again" with scenarios {
  with_tool(() => {
    first = run_command("--stars")
    (_, some(options)) = first.stdout.cut_text("again: tear ") else panic("no last line")
    expect run_command(options.trim()) == first
  })
}

test "runs without a seed make different puzzles" with scenarios {
  with_tool(() => {
    var printed = Set<Text>()
    for _ in 0..5 {
      printed.add(run_command("").stdout.cut_text("To make it again").0)
    }

    expect printed.size > 1
  })
}

test "a number that's out of range is refused" with scenarios {
  (arguments, message) = each(
    ("-p 1", "--pieces must be 2 to 4"),
    ("-p 5", "--pieces must be 2 to 4"),
    ("-n 3", "--size must be 4 to 16"),
    ("-n 17", "--size must be 4 to 16"),
    ("--size 17", "--size must be 4 to 16"),
    ("--count 0", "--count must be 1 to 60"),
    ("--count 61", "--count must be 1 to 60"),
    ("-s -1", "--seed is out of range"),
  )
  with_tool(() => {
    expect run_command(arguments)
      == CommandResult { exit_code: 2, stderr: "tear: {message} (see --help)\n" }
  })
}
