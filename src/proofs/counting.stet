// What follows from a division's using each stamp once.
import ../grid { Cell }
import ../rules

proof fn counts_add_up(pieces: [List<Cell>], cell: Cell) {
  claim pieces.flat_map(piece => piece).count_of(cell)
    == pieces.sum(piece => piece.count(stamp => stamp == cell))
}

proof fn single_items_are_distinct(cells: [Cell]) {
  require every cell in cells { cells.count_of(cell) <= 1 }
  claim cells.all_distinct(cell => cell)
}

pub proof fn joined_pieces_have_no_repeats(sheet: [Cell], pieces: [List<Cell>]) {
  require rules.uses_every_stamp_once(sheet, pieces),
    is_permutation(sheet, pieces.flat_map(piece => piece))
  claim pieces.flat_map(piece => piece).all_distinct(cell => cell)

  prove every cell in pieces.flat_map(piece => piece) {
    pieces.flat_map(piece => piece).count_of(cell) <= 1
  } by {
    counts_add_up(pieces, cell)
  }

  single_items_are_distinct(pieces.flat_map(piece => piece))
}

pub proof fn stars_have_no_repeats(stars: [Cell], pieces: [List<Cell>]) {
  require rules.one_star_each(stars, pieces)
  require every star in stars {
    any piece in pieces { piece.has(star) }
  }

  claim stars.all_distinct(star => star)

  prove every cell in stars { stars.count_of(cell) <= 1 } by {
    if pieces.first_where(piece => piece.has(cell)) is some(piece) {
      prove stars.count_of(cell) <= stars.count(star => piece.has(star))
    }
  }

  single_items_are_distinct(stars)
}
