// Which pictures --out saves.
import server/scenarios { CommandResult, read_file, run_command, write_file }
import ../main { saved_lines, with_tool }
import ../maker { Recipe }
import ../pages
import ../plain_text
import ../samples { recipe_of }

test "--out makes the folder and saves both pictures" with scenarios {
  with_tool(() => {
    run = run_command("-p 2 -n 5 -s 2 --out spring/issue")
    expect run.exit_code == 0 and run.stdout.ends_with(saved_lines("2x5-2", ["puzzle", "key"]))
    for (name, title) in [("puzzle", "Shapes</title>"), ("key", "The Key</title>")] {
      svg = read_file("spring/issue/2x5-2-{name}.svg") else panic("it wasn't saved")
      expect svg.contains(title) and svg.contains("Sheet 2x5-2")
    }
  })
}

test "the saved pictures are listed last, after any answer" with scenarios {
  expected = """
    Tear Into Equal Shapes

    Tear this sheet along its perforations into two pieces of the same shape.
    Use all 14 stamps. Each piece must hold together by the sides of its stamps.
    A piece may be turned or flipped over to match another.
    There is only one way to do it.

      # # # # #
      # # # # #
      #   # # #

    Each of the two pieces has 7 stamps.

      A A A B B
      A A A B B
      A   B B B

    To make it again: tear --pieces 2 --size 7 --seed 42

    """
  with_tool(() => {
    expect run_command("--pieces 2 --seed 42 --answer --out spring/issue")
      == CommandResult { stdout: expected + saved_lines("2x7-42", ["puzzle", "key"]) }
  })
}

test "--out saves the puzzle that's printed, and keeps the answer to the key" with scenarios {
  solved = maker.make(recipe_of(4, 6, 3, needs_stars: true))
  name = "4x6-stars-3"
  with_tool(() => {
    plain = run_command("-p 4 -n 6 --stars -s 3").stdout
    expect plain.contains(plain_text.puzzle(solved.question))
    expect run_command("-p 4 -n 6 --stars -s 3 --out spring").stdout
      == plain + saved_lines(name, ["puzzle", "key"])
    expect read_file("spring/{name}-puzzle.svg") == pages.puzzle(solved.question, name)
    expect read_file("spring/{name}-key.svg") == pages.key(solved, name)
  })
}

test "a series saves columns, each with the answer to the puzzle before it" with scenarios {
  with_tool(() => {
    write_file("printed.txt", "3x7-5 January\n2x6-2\n3x7-28\n3x7-29\n# Spring\n")
    run = run_command("--pieces 3 --size 4 --seed 6 --count 2 --record printed.txt --out spring")

    var last = recipe_of(3, 7, 29)
    var printed = List<Text>()
    for seed in [u64(7), 9] {
      // A series prints and saves what a plain run does, and a column besides.
      plain = run_command("-n 4 -s {seed} --out plain").stdout
      expect plain.ends_with(saved_lines("3x4-{seed}", ["puzzle", "key"]))
      printed.push(plain + saved_lines("3x4-{seed}", ["column"]))
      expect read_file("plain/3x4-{seed}-column.svg") is none
      for name in ["3x4-{seed}-puzzle.svg", "3x4-{seed}-key.svg"] {
        expect read_file("spring/{name}") == read_file("plain/{name}")
      }

      recipe = Recipe { ..last, piece_size: 4, seed }
      last_time = pages.LastTime { solved: maker.make(last), sheet_number: last.sheet_number() }
      expect read_file("spring/3x4-{seed}-column.svg")
        == pages.column(maker.make(recipe).question, "3x4-{seed}", last_time)
      last = recipe
    }

    expect run == CommandResult { stdout: printed.join("\n") }
  })
}

test "the first column of all has no answer" with scenarios {
  option = each("--count 1", "--record new.txt")
  with_tool(() => {
    expect run_command("-s 1 {option} --out spring").exit_code == 0
    expect read_file("spring/3x7-1-column.svg")?.contains("Last time") == false
  })
}
