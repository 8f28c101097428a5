// The spec's rules, for the claims to use. None of them calls the code that it judges.
import ./grid { Cell }

pub spec fn uses_every_stamp_once(sheet: [Cell], pieces: [List<Cell>]) -> Bool {
  (every cell in sheet {
    pieces.sum(piece => piece.count(stamp => stamp == cell)) == 1
  })
    and every piece in pieces {
      every cell in piece { sheet.has(cell) }
    }
}

pub spec fn same_cells(a: [Cell], b: [Cell]) -> Bool {
  (every cell in a { b.has(cell) }) and every cell in b { a.has(cell) }
}

pub spec fn is_read_before(a: Cell, b: Cell) -> Bool { a.y < b.y or (a.y == b.y and a.x < b.x) }

// A set of cells has only one such list, so its order can't say anything about them.
pub spec fn is_in_reading_order(cells: [Cell]) -> Bool {
  every j in 0..cells.size {
    every i in 0..j { is_read_before(cells[i], cells[j]) }
  }
}

pub spec fn share_a_side(a: Cell, b: Cell) -> Bool { (a.x - b.x).abs() + (a.y - b.y).abs() == 1 }

// Each stamp after the first is attached to an earlier one.
pub spec fn is_built_up(order: [Cell]) -> Bool {
  every i in 1..order.size {
    any j in 0..i { share_a_side(order[j], order[i]) }
  }
}

pub spec fn holds_together(piece: [Cell]) -> Bool {
  any order: [Cell] { same_cells(order, piece) and is_built_up(order) }
}

pub spec fn squared_distance(a: Cell, b: Cell) -> Int {
  (a.x - b.x) * (a.x - b.x) + (a.y - b.y) * (a.y - b.y)
}

// Any two stamps are as far apart after the move as they were before.
pub spec fn moves_rigidly(from: [Cell], to: [Cell]) -> Bool {
  from.size == to.size and every i in 0..from.size {
    every j in 0..from.size {
      squared_distance(from[i], from[j]) == squared_distance(to[i], to[j])
    }
  }
}

pub spec fn same_shape(a: [Cell], b: [Cell]) -> Bool {
  any moved: [Cell] { moves_rigidly(a, moved) and same_cells(moved, b) }
}

// This is positive if the three stamps go around clockwise. A flip changes its sign.
pub spec fn winding(a: Cell, b: Cell, c: Cell) -> Int {
  (b.x - a.x) * (c.y - a.y) - (b.y - a.y) * (c.x - a.x)
}

// Any three stamps go around the same way after the move as they did before.
pub spec fn moves_face_up(from: [Cell], to: [Cell]) -> Bool {
  moves_rigidly(from, to) and every i in 0..from.size {
    every j in 0..from.size {
      every k in 0..from.size {
        winding(from[i], from[j], from[k]) == winding(to[i], to[j], to[k])
      }
    }
  }
}

pub spec fn same_without_flipping(a: [Cell], b: [Cell]) -> Bool {
  any moved: [Cell] { moves_face_up(a, moved) and same_cells(moved, b) }
}

pub spec fn needs_no_flip(pieces: [List<Cell>]) -> Bool {
  every piece in pieces {
    every other in pieces { same_without_flipping(piece, other) }
  }
}

// These are the printed conditions, apart from the number of pieces, the stars and a ban on flips.
pub spec fn is_equal_division(sheet: [Cell], pieces: [List<Cell>]) -> Bool {
  uses_every_stamp_once(sheet, pieces)
    and every piece in pieces { holds_together(piece) and same_shape(pieces[0], piece) }
}

// The two group the stamps in the same way, in whatever order they list them.
pub spec fn same_division(a: [List<Cell>], b: [List<Cell>]) -> Bool {
  (every piece in a {
    any other in b { same_cells(piece, other) }
  })
    and every other in b {
      any piece in a { same_cells(piece, other) }
    }
}

pub spec fn one_star_each(stars: [Cell], pieces: [List<Cell>]) -> Bool {
  every piece in pieces { stars.count(star => piece.has(star)) == 1 }
}

pub spec fn are_torn_apart(pieces: [List<Cell>], a: Cell, b: Cell) -> Bool {
  share_a_side(a, b)
    and (any piece in pieces { piece.has(a) and not piece.has(b) })
    and (any piece in pieces { piece.has(b) })
}

// The stamps that are torn apart all face each other across one line.
pub spec fn is_straight_tear(pieces: [List<Cell>]) -> Bool {
  (any line: Int {
    every a: Cell, b: Cell {
      if are_torn_apart(pieces, a, b) { a.x + b.x == 2 * line - 1 }
    }
  })
    or (any line: Int {
      every a: Cell, b: Cell {
        if are_torn_apart(pieces, a, b) { a.y + b.y == 2 * line - 1 }
      }
    })
}
