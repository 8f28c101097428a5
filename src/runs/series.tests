// Which puzzles a series has, and how it follows and extends a record.
import server/scenarios { check_concurrent, read_file, run_command, write_file }
import ../main { plain_runs, with_tool }

test "a series passes over a repeated sheet, a repeated piece and a near rectangle" with scenarios {
  with_tool(() => {
    expect run_command("--stars --seed 26 --count 3") == plain_runs("--stars", [26, 27, 29])
    expect run_command("--seed 43 --count 2 --answer") == plain_runs("--answer", [43, 45])
    expect run_command("--pieces 2 --seed 42 --count 1") == plain_runs("--pieces 2", [43])
    expect run_command("--pieces 2 --seed 42").stdout.ends_with("--seed 42\n")
  })
}

test "each run follows the record, and adds its numbers to it" with scenarios {
  before = "# Printed so far\r\n3x7-5 January\r\n\r\n2x6-2 February, for juniors"
  with_tool(() => {
    write_file("printed.txt", before)
    expect run_command("--seed 27 --record printed.txt") == plain_runs("", [28])
    expect run_command("--seed 27 --record printed.txt") == plain_runs("", [29])
    expect run_command("--size 4 --seed 6 --count 2 --record printed.txt")
      == plain_runs("--size 4", [7, 9])
    expect read_file("printed.txt") == "{before}\n3x7-28\n3x7-29\n3x4-7\n3x4-9\n"
  })
}

test "a record with old Mac line ends is followed, and keeps its bytes" with scenarios {
  before = each("3x7-1 Jan\r3x7-2 Feb\r", "# Printed so far\r3x7-1 Jan\r3x7-2 Feb\r")
  with_tool(() => {
    write_file("printed.txt", before)
    expect run_command("--seed 2 --record printed.txt") == plain_runs("", [3])
    expect run_command("--seed 1 --record printed.txt") == plain_runs("", [4])
    expect read_file("printed.txt") == "{before}3x7-3\n3x7-4\n"
  })
}

test "a record with a byte-order mark and a line of spaces is followed" with scenarios {
  with_tool(() => {
    write_file("printed.txt", "\u{feff}3x7-1 January\n \t\n3x7-2\n")
    expect run_command("--seed 1 --record printed.txt") == plain_runs("", [3])
  })
}

test "a missing record is made" with scenarios {
  with_tool(() => {
    expect run_command("--stars -s 26 --record printed.txt") == plain_runs("--stars", [26])
    expect read_file("printed.txt") == "3x7-stars-26\n"
  })
}

test "two runs that share a record take turns" with scenarios {
  has_record = each(false, true)
  with_tool(() => {
    if has_record { write_file("printed.txt", "2x6-2") }
    check_concurrent("-s 1 --record printed.txt", "-s 1 --count 2 --record printed.txt")
  })
}
