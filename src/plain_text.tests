import ./samples

// Returns the cells of a printed sheet whose two characters pass a test, in reading order.
fn marked(text: Str, is_wanted: fn(Str) -> Bool) -> List<Cell> {
  (_, some(rows)) = text.cut_text("\n\n") else panic("no sheet")
  var cells = List<Cell>()
  for y, row in rows.lines() {
    padded = "{row[2..]} "
    for x in 0..padded.size / 2 {
      if is_wanted(padded[2 * x..2 * x + 2]) { cells.push(Cell { x, y }) }
    }
  }

  cells
}

fn count_in_words(count: Int) -> Str {
  match count {
    2 => "two"
    3 => "three"
    4 => "four"
    else => panic("no such puzzle")
  }
}

test "the printed puzzle has the sheet, its stars and its conditions, and no other marks" {
  set_time_limit(120s)
  question = samples.each_puzzle().question
  text = puzzle(question)
  expect marked(text, mark => mark != "  ") == question.sheet
  expect marked(text, mark => mark == "* ") == question.stars
  expect marked(text, mark => mark == "# ").size == question.sheet.size - question.stars.size
  expect text.contains("into {count_in_words(question.piece_count)} pieces")
  expect text.contains("Use all {question.sheet.size} stamps")
  expect text.contains("exactly one star") == not question.stars.is_empty()
}

test "the printed answer gives each piece its letter, and keeps the stars" {
  set_time_limit(120s)
  solved = samples.each_puzzle()
  question = solved.question
  text = key(solved)
  expect marked(text, mark => mark != "  ") == question.sheet
  expect marked(text, mark => mark[1] == '*') == question.stars
  for at, piece in solved.answer { expect marked(text, mark => mark[0] == "ABCD"[at]) == piece }

  size = question.sheet.size / question.piece_count
  expect text.contains("the {count_in_words(question.piece_count)} pieces has {size} stamps")
  expect text.contains("The stars rule out") == not question.stars.is_empty()
  expect question.stars.is_empty() or text.contains("rule out {solved.rival_count} other way")
}
