// Shows a puzzle and its key in a terminal.
import ./grid { Cell }
import ./puzzles { Puzzle, Question }
import ./wording

pub fn puzzle(question: Question) -> Text {
  rows = draw(question.sheet, cell => if question.stars.has(cell) { "* " } else { "# " })
  "{wording.instructions(question).join("\n")}\n\n{rows}"
}

pub fn key(solved: Puzzle) -> Text {
  rows = draw(solved.question.sheet, cell => {
    owner = solved.answer.find_where(piece => piece.has(cell)) else panic("a stamp has no piece")
    "{wording.letter(owner)}{if solved.question.stars.has(cell) { "*" } else { " " }}"
  })

  "{wording.explanation(solved).join("\n")}\n\n{rows}"
}

// A mark is two characters wide, which makes a stamp look about square.
fn draw(sheet: [Cell], mark: fn(Cell) -> Text) -> Text {
  box = grid.bounds(sheet)
  var text = ""
  for y in box.top..box.top + box.height {
    var row = "  "
    for x in box.left..box.left + box.width {
      row += if sheet.has(Cell { x, y }) { mark(Cell { x, y }) } else { "  " }
    }

    text += "{row.trim_end()}\n"
  }

  text
}
