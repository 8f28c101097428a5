// A finished puzzle. Only this module can make one, and only from a sheet that meets every rule.
import random
import ./divisions { Division, Piece }
import ./grid { Cell }
import ./proofs/counting
import ./proofs/grouping
import ./rules
import ./stars
import ./tears

// All that a reader is told. Both lists are in reading order, which says nothing about the answer.
pub data Question {
  sheet: List<Cell>,
  piece_count: Int,
  stars: List<Cell>,
  is_face_up: Bool = false,  // whether the pieces have to match without being flipped
}

pub type Puzzle {
  pub readonly question: Question,
  pub readonly answer: Division,
  pub readonly rival_count: Size,  // how many other ways meet every condition but the stars
}
  claim rules.holds_together(@question.sheet)
  claim rules.is_in_reading_order(@question.sheet) and rules.is_in_reading_order(@question.stars)
  claim every star in @question.stars { @question.sheet.has(star) }

  // The answer meets the printed conditions, and there's no other way to meet them.
  claim @question.is_solved_by(@answer)
  claim every pieces: [Piece] {
    if @question.is_solved_by(pieces) { rules.same_division(@answer, pieces) }
  }

  // There are no stars unless they rule out a division that meets the other conditions, and the key
  // says when they do.
  claim @question.stars.is_empty() or any pieces: [Piece] {
    @question.is_solved_but_for_stars(pieces) and not @question.is_solved_by(pieces)
  }
  claim @question.stars.size == if @rival_count == 0 { 0 } else { @question.piece_count }

  // No straight tear divides the sheet equally, even one that the stars rule out.
  claim every pieces: [Piece] {
    if @question.is_divided_by(pieces) { not rules.is_straight_tear(pieces) }
  }

pub spec fn Question.is_divided_by(self, pieces: [Piece]) -> Bool {
  pieces.size == @piece_count and rules.is_equal_division(@sheet, pieces)
}

pub spec fn Question.is_solved_but_for_stars(self, pieces: [Piece]) -> Bool {
  @is_divided_by(pieces) and (not @is_face_up or rules.needs_no_flip(pieces))
}

pub spec fn Question.is_solved_by(self, pieces: [Piece]) -> Bool {
  @is_solved_but_for_stars(pieces) and (@stars.is_empty() or rules.one_star_each(@stars, pieces))
}

pub type Rejection = not_an_equal_division | falls_apart | straight_tear | rivals_remain

// Makes the puzzle whose sheet is these pieces put together, and whose only answer is to part them
// again.
pub fn from_pieces(pieces: [Piece], edit rng: random.Rng) -> Puzzle {
  claim if succeeds { result.question.piece_count == pieces.size }
  claim if succeeds { not result.question.is_face_up }
  claim if succeeds {
    result.question.sheet.size == pieces.sum(piece => piece.size)
  }

  answer = sorted_division(pieces)
  sheet = grid.in_reading_order(answer.flat_map(piece => piece))
  prove sheet.size == answer.sum(piece => piece.size)
  if not is_equal_division(sheet, answer) { fail Rejection.not_an_equal_division }
  if not grid.is_connected(sheet) { fail Rejection.falls_apart }

  proof counting.joined_pieces_have_no_repeats(sheet, answer)
  all = divisions.find_all(sheet, answer.size)
  if all.any(division => tears.is_one_straight_tear(division)) { fail Rejection.straight_tear }

  rivals = all.filter(division => division != answer)
  var starred = List<Cell>()
  if not rivals.is_empty() {
    starred = stars.choose(answer, rivals, edit rng) else fail Rejection.rivals_remain
  }

  if all.filter(division => stars.allow(starred, division)) != [answer] {
    panic("the search has to find the answer, and the stars have to leave no other")
  }

  check_rivals(sheet, answer.size, rivals)

  proof if not starred.is_empty() { counting.stars_have_no_repeats(starred, answer) }
  proof grouping.order_of_listing_is_ignored(starred)
  question = Question { sheet, piece_count: answer.size, stars: starred }

  // The first rival is the division that shows the need for stars.
  prove if rivals.first() is some(rival) {
    question.is_divided_by(rival) and not question.is_solved_by(rival)
  }

  Puzzle { question, answer, rival_count: rivals.size }
}

// Returns this puzzle with the added condition that no piece is flipped. Returns none if its answer
// needs a flip, or if that condition would leave its stars with nothing to rule out.
pub fn Puzzle.face_up(self) -> Puzzle? {
  claim if result is some(puzzle) {
    puzzle.question == Question { ..@question, is_face_up: true } and puzzle.answer == @answer
  }

  if not are_face_up(@answer) { return none }

  has_stars = not @question.stars.is_empty()
  rival_count = if has_stars { count_face_up_rivals(@question) } else { 0 }
  if has_stars and rival_count == 0 { return none }

  Puzzle { question: Question { ..@question, is_face_up: true }, answer: @answer, rival_count }
}

// Returns how many of the equal divisions that need no flip the stars rule out.
fn count_face_up_rivals(question: Question) -> Size {
  proved require rules.is_in_reading_order(question.sheet)
  claim if result > 0 {
    any pieces: [Piece] {
      question.is_divided_by(pieces)
        and rules.needs_no_flip(pieces)
        and not rules.one_star_each(question.stars, pieces)
    }
  }

  all = divisions.find_all(question.sheet, question.piece_count)
  rivals = all.filter(pieces => are_face_up(pieces) and not stars.allow(question.stars, pieces))
  check_rivals(question.sheet, question.piece_count, rivals)
  rivals.size
}

// The search is proved to miss no division, but not to find only true ones. A false rival would
// give a puzzle stars that it doesn't need, or a wrong count in its key.
fn check_rivals(sheet: [Cell], piece_count: Int, rivals: [Division]) {
  claim every rival in rivals {
    rival.size == piece_count and rules.is_equal_division(sheet, rival)
  }

  if not rivals.all(rival => rival.size == piece_count and is_equal_division(sheet, rival)) {
    panic("the search has to find only equal divisions")
  }
}

fn are_face_up(pieces: [Piece]) -> Bool {
  claim if result { rules.needs_no_flip(pieces) }

  pieces.all(piece => pieces.all(other => grid.turns_onto(piece, other)))
}

// Lists each piece's stamps in reading order, and the pieces by their first stamps, as the search
// does.
fn sorted_division(pieces: [Piece]) -> Division {
  claim result.size == pieces.size
  claim result.sum(piece => piece.size) == pieces.sum(piece => piece.size)

  ordered = pieces.map(piece => grid.in_reading_order(piece))
  prove every i in 0..pieces.size { ordered[i].size == pieces[i].size }
  prove ordered.sum(piece => piece.size) == pieces.sum(piece => piece.size)
  ordered.sorted_by(piece => first_stamp(piece))
}

fn first_stamp(piece: [Cell]) -> (Int, Int) { (piece[0].y, piece[0].x) }

// Whether the pieces are connected, have one shape, and use each stamp of the sheet once.
fn is_equal_division(sheet: [Cell], pieces: [Piece]) -> Bool {
  claim if result { rules.is_equal_division(sheet, pieces) }

  sheet.all(cell => pieces.sum(piece => piece.count(stamp => stamp == cell)) == 1)
    and pieces.all(piece => piece.all(cell => sheet.has(cell)))
    and pieces.all(piece => grid.is_connected(piece))
    and pieces.all(piece => grid.is_same_shape(pieces[0], piece))
}
