// What follows from a division's using each stamp once.
import ../grid { Cell }
import ../rules
import ./geometry

proof fn counts_add_up(pieces: [List<Cell>], cell: Cell) {
  claim pieces.flat_map(piece => piece).count_of(cell)
    == pieces.sum(piece => piece.count(stamp => stamp == cell))
}

pub proof fn joined_pieces_have_no_repeats(sheet: [Cell], pieces: [List<Cell>]) {
  require rules.uses_every_stamp_once(sheet, pieces)
  claim pieces.flat_map(piece => piece).all_distinct(cell => cell)

  prove every cell in pieces.flat_map(piece => piece) {
    pieces.flat_map(piece => piece).count_of(cell) <= 1
  } by {
    counts_add_up(pieces, cell)
  }
}

pub proof fn stars_have_no_repeats(stars: [Cell], pieces: [List<Cell>]) {
  require rules.one_star_each(stars, pieces)
  require every star in stars {
    any piece in pieces { piece.has(star) }
  }

  claim stars.all_distinct(star => star)
}

pub proof fn stamp_has_one_piece(sheet: [Cell], pieces: [List<Cell>], cell: Cell) {
  require rules.uses_every_stamp_once(sheet, pieces), sheet.has(cell)
  claim any piece in pieces { piece.has(cell) }
  claim every piece in pieces { piece.count_of(cell) <= 1 }
  claim every i in 0..pieces.size {
    every j in 0..i { not (pieces[i].has(cell) and pieces[j].has(cell)) }
  }
}

proof fn piece_has_no_repeats(sheet: [Cell], pieces: [List<Cell>], piece: [Cell]) {
  require rules.uses_every_stamp_once(sheet, pieces), pieces.has(piece)
  claim piece.all_distinct(cell => cell)
}

proof fn same_cells_are_as_many(a: [Cell], b: [Cell]) {
  require rules.same_cells(a, b), a.all_distinct(cell => cell), b.all_distinct(cell => cell)
  claim a.size == b.size

  pigeonhole(a, cell => cell, b)
  pigeonhole(b, cell => cell, a)
}

pub proof fn same_shapes_are_as_large(a: [Cell], b: [Cell]) {
  require rules.same_shape(a, b), a.all_distinct(cell => cell), b.all_distinct(cell => cell)
  claim a.size == b.size

  prove every moved: [Cell] {
    if rules.moves_rigidly(a, moved) and rules.same_cells(moved, b) { a.size == b.size }
  } by {
    prove every i in 0..moved.size {
      every j in 0..i { moved[i] != moved[j] }
    }

    same_cells_are_as_many(moved, b)
  }
}

proof fn sizes_add_up(pieces: [List<Cell>], size: Int) {
  require every piece in pieces { piece.size == size }
  claim pieces.flat_map(piece => piece).size == pieces.size * size
}

// Each piece of an equal division has an equal share of the sheet's stamps.
pub proof fn shares_are_equal(sheet: [Cell], pieces: [List<Cell>], piece: [Cell]) {
  require rules.is_equal_division(sheet, pieces),
    sheet.all_distinct(cell => cell),
    pieces.has(piece)
  claim sheet.size == pieces.size * piece.size
  claim sheet.count(cell => piece.has(cell)) == piece.size

  prove every other in pieces { other.size == pieces[0].size } by {
    same_shapes_are_as_large(pieces[0], other)
  }

  sizes_add_up(pieces, piece.size)

  joined = pieces.flat_map(each => each)
  joined_pieces_have_no_repeats(sheet, pieces)
  same_cells_are_as_many(sheet, joined)

  piece_has_no_repeats(sheet, pieces, piece)
  same_cells_are_as_many(sheet.filter(cell => piece.has(cell)), piece)
}
