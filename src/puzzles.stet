// A finished puzzle. Only this module can make one, and only from a sheet that meets every rule.
import random
import ./divisions { Division, Piece }
import ./grid { Cell }
import ./rules
import ./stars
import ./tears

// All that a reader is told. Both lists are in reading order, which says nothing about the answer.
pub data Question { sheet: List<Cell>, piece_count: Int, stars: List<Cell> }

pub type Puzzle {
  pub readonly question: Question,
  pub readonly answer: Division,
  pub readonly rival_count: Size,  // how many other equal divisions the stars remove
}
  claim @answer.size == @question.piece_count
  claim rules.uses_every_stamp_once(@question.sheet, @answer)
  claim every piece in @answer { rules.holds_together(piece) }
  claim every piece in @answer { rules.same_shape(@answer[0], piece) }

pub type Rejection = not_an_equal_division | straight_tear | rivals_remain

// Makes the puzzle whose sheet is these pieces put together, and whose only answer is to part them
// again.
pub fn from_pieces(pieces: [Piece], edit rng: random.Rng) -> Puzzle {
  answer = pieces.map(piece => grid.in_reading_order(piece)).sorted_by(piece => first_stamp(piece))
  sheet = grid.in_reading_order(answer.join([]))
  if not is_equal_division(sheet, answer) { fail Rejection.not_an_equal_division }

  all = divisions.find_all(sheet, answer.size)
  if all.any(division => tears.is_one_straight_tear(division)) { fail Rejection.straight_tear }

  rivals = all.filter(division => division != answer)
  if rivals.size != all.size - 1 { panic("the search has to find the answer once") }

  var starred = List<Cell>()
  if not rivals.is_empty() {
    starred = stars.choose(answer, rivals, edit rng) else fail Rejection.rivals_remain
  }

  Puzzle {
    question: Question { sheet, piece_count: answer.size, stars: starred },
    answer,
    rival_count: rivals.size,
  }
}

fn first_stamp(piece: [Cell]) -> (Int, Int) { (piece[0].y, piece[0].x) }

// Whether the pieces are connected, have one shape, and use each stamp of the sheet once.
fn is_equal_division(sheet: [Cell], pieces: [Piece]) -> Bool {
  claim if result { rules.uses_every_stamp_once(sheet, pieces) }
  claim if result {
    every piece in pieces { rules.holds_together(piece) }
  }

  claim if result {
    every piece in pieces { rules.same_shape(pieces[0], piece) }
  }

  sheet.all(cell => pieces.sum(piece => piece.count(stamp => stamp == cell)) == 1)
    and pieces.all(piece => piece.all(cell => sheet.has(cell)))
    and pieces.all(piece => grid.is_connected(piece))
    and pieces.all(piece => grid.find_motion(pieces[0], piece) is not none)
}
