// Lets a test draw its shapes as text, with a slash between rows and a dot where there's no stamp.
import ./grid { Cell }

// Returns all the cells, in reading order.
pub fn cells_of(sketch: Str) -> List<Cell> {
  var cells = List<Cell>()
  for y, row in sketch.split('/').list() {
    for x, mark in row.bytes {
      if mark != '.' { cells.push(Cell { x, y }) }
    }
  }

  cells
}

// Returns the pieces that are drawn with the letters A to D.
pub fn pieces_of(sketch: Str) -> List<List<Cell>> {
  rows = sketch.split('/').list()
  "ABCD".bytes
    .map(letter => cells_of(sketch).filter(cell => rows[cell.y][cell.x] == letter))
    .filter(piece => not piece.is_empty())
}
