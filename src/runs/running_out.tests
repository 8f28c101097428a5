// What a run does when it can't find as many puzzles as were asked for.
import server/scenarios { CommandResult, read_file, run_command, write_file }
import ../main { with_tool }

const try_larger = "larger pieces give more sheets"
const try_no_stars = "few face-up sheets need stars, so try without --stars"

fn ran_out(found: Int, wanted: Int, advice: Str) -> CommandResult {
  CommandResult {
    exit_code: 1,
    stderr: "tear: ran out of new sheets: found {found} of {wanted} puzzles; {advice}\n",
  }
}

// A series finds only one such puzzle, and none that's face up.
const scarce = "--pieces 2 --size 4 --stars --seed 1"

test "a run that runs out prints, saves and records nothing" with scenarios {
  set_time_limit(120s)
  (options, expected) = each(
    ("--count 2 --out spring", ran_out(1, 2, try_larger)),
    ("--count 2 --record printed.txt", ran_out(1, 2, try_larger)),
    ("--face-up --out spring", ran_out(0, 1, try_no_stars)),
    ("--face-up --out spring --record printed.txt", ran_out(0, 1, try_no_stars)),
    ("--face-up --out spring --count 2", ran_out(0, 2, try_no_stars)),
  )
  with_tool(() => {
    expect run_command("{scarce} {options}") == expected
    expect read_file("spring/2x4-stars-1-puzzle.svg") is none and read_file("printed.txt") is none
  })
}

test "a series that runs out leaves its record as it was" with scenarios {
  before = "2x4-stars-2 January"
  with_tool(() => {
    write_file("club/printed.txt", before)
    expect run_command("{scarce} --record club/printed.txt --out spring")
      == ran_out(0, 1, try_larger)
    expect read_file("club/printed.txt") == before
    expect read_file("spring/2x4-stars-1-puzzle.svg") is none
  })
}

test "a series runs out when there are no more seeds" with scenarios {
  with_tool(() => {
    expect run_command("--seed {u64.max_value()} --count 2") == ran_out(1, 2, try_larger)
  })
}

test "every kind of run that runs out gives the advice that suits its options" with scenarios {
  (stars, face_up) = (each("", "--stars"), each("", "--face-up"))
  (kind, wanted) = each(("", 1), ("--count 3", 3), ("--count 2 --record printed.txt", 2))
  options = "--pieces {each(2..5)} {stars} {face_up} --seed {u64.max_value()}"
  advice = if stars != "" and face_up != "" { try_no_stars } else { try_larger }
  with_tool(() => {
    // There's just one seed to try.
    found = run_command(options).stdout.count("To make it again")
    if found < wanted {
      expect run_command("{options} {kind}") == ran_out(found, wanted, advice)
    }
  })
}
