// Where a division tears the sheet, and whether it does so in a straight line.
import ./divisions { Piece }
import ./grid { Cell }
import ./rules

// The perforation along the left or the top of a cell.
pub data Perforation { side: Side, cell: Cell }
pub type Side = left | top

// Returns the cell on the other side of the perforation.
fn Perforation.beyond(self) -> Cell {
  match @side {
    :left => Cell { x: @cell.x - 1, y: @cell.y }
    :top => Cell { x: @cell.x, y: @cell.y - 1 }
  }
}

spec fn Perforation.borders(self, other: Cell) -> Bool {
  match @side {
    :left => other.x == @cell.x - 1 and other.y == @cell.y
    :top => other.x == @cell.x and other.y == @cell.y - 1
  }
}

// `torn` has every tear along the left or the top of these cells of the piece.
spec fn lists_tears(torn: [Perforation], pieces: [Piece], piece: [Cell], cells: [Cell]) -> Bool {
  every tear: Perforation, other: Cell {
    if cells.has(tear.cell)
        and tear.borders(other)
        and not piece.has(other)
        and any owner in pieces { owner.has(other) } {
      torn.has(tear)
    }
  }
}

// Returns the perforations that lie between two different pieces.
pub fn tears(pieces: [Piece]) -> List<Perforation> {
  claim every tear in result {
    any other: Cell {
      tear.borders(other) and rules.are_torn_apart(pieces, tear.cell, other)
    }
  }

  // None is left out.
  claim every tear: Perforation, other: Cell {
    if tear.borders(other) and rules.are_torn_apart(pieces, tear.cell, other) { result.has(tear) }
  }

  var torn = List<Perforation>()
  for at, piece in pieces {
    invariant every earlier in pieces[..at] { lists_tears(torn, pieces, earlier, earlier) }

    for cell in piece {
      for side in Side.all {
        tear = Perforation { side, cell }
        beyond = tear.beyond()
        if not piece.has(beyond) and pieces.any(other => other.has(beyond)) { torn.push(tear) }
      }
    }
  }

  torn
}

// Whether all of the tearing lies along one line, which may cross gaps in the sheet.
pub fn is_one_straight_tear(pieces: [Piece]) -> Bool {
  claim if rules.is_straight_tear(pieces) { result }

  torn = tears(pieces)
  torn.all(tear => tear.side == :left and tear.cell.x == torn[0].cell.x)
    or torn.all(tear => tear.side == :top and tear.cell.y == torn[0].cell.y)
}

// Whether a straight tear takes some of the pieces off whole, which gives a solver an easy start.
pub fn can_start_straight(pieces: [Piece]) -> Bool {
  // Each bit of `chosen` picks a piece. The last piece always stays behind.
  for chosen in 1..(1 << (pieces.size - 1)) {
    var parts: List<Piece> = [[], []]
    for at, piece in pieces { parts[(chosen >> at) & 1].extend(piece) }
    if is_one_straight_tear(parts) { return true }
  }

  false
}
