import ./maker
import ./samples { recipe_of }
import ./sketch { cells_of, pieces_of }

fn puzzle_of(sketch: Str) -> Puzzle {
  var rng = random.new(1)
  from_pieces(pieces_of(sketch), edit rng)
}

test "a sheet with one division gets no stars" {
  sketch = "A.../AAB./ABBB"
  puzzle = puzzle_of(sketch)
  expect puzzle.question == Question { sheet: cells_of(sketch), piece_count: 2, stars: [] }
  expect puzzle.answer == pieces_of(sketch) and puzzle.rival_count == 0
}

test "a sheet with a rival gets stars that remove it" {
  puzzle = puzzle_of("AA../ABBC/DBCC/DD..")
  expect puzzle.rival_count == 1 and puzzle.question.stars.size == 4
  expect stars.allow(puzzle.question.stars, pieces_of("AA../ABBC/DBCC/DD.."))
  expect not stars.allow(puzzle.question.stars, pieces_of("AA../ABCC/DBBC/DD.."))
}

test "a sheet is rejected if no stars can remove all of its rivals" {
  expect puzzle_of("...CDD./...CCDD/BBBCCDD/ABBBCCD/AAAB.../.AAA...") fails :rivals_remain
}

test "the order in which the pieces were made leaves no trace" {
  var rng = random.new(1)
  sketch = "AA../ABBC/DBCC/DD.."
  jumbled = pieces_of(sketch).map(piece => piece.reversed()).reversed()
  expect from_pieces(jumbled, edit rng) == puzzle_of(sketch)
}

test "a straight tear is rejected, whether it's the answer or a rival" {
  expect puzzle_of(each("AAA./.BBB", "AAB/ABB")) fails :straight_tear
}

test "pieces that differ, fall apart or overlap are rejected" {
  expect puzzle_of(each("AAAB/.BBB", "AAAB/ABB./.B..", "AB/BA")) fails :not_an_equal_division

  var rng = random.new(1)
  expect from_pieces([cells_of("##."), cells_of(".##")], edit rng) fails :not_an_equal_division
}

test "a sheet that's already in two parts is rejected" {
  expect puzzle_of(
    each("A.....C../AAB...CC./ABBB..C..", "A..../AAB../ABBB./....C/...CC/....C")
  ) fails :falls_apart
}

test "a puzzle that needs only turning can forbid flips, and keeps its sheet, stars and answer" {
  plain = puzzle_of("A.../AAB./ABBB")
  puzzle = plain.face_up() else panic("B is A turned left")
  expect puzzle.question == Question { ..plain.question, is_face_up: true }
  expect puzzle.answer == plain.answer

  // The key's count can fall, but this sheet has no rivals to lose.
  expect puzzle.rival_count == plain.rival_count
}

test "a puzzle whose answer needs a flip can't forbid flips" {
  recipe = recipe_of(3, 7, 2)
  expect maker.make(recipe).face_up() is none
}

test "a puzzle can't forbid flips if its stars rule out only divisions that need one" {
  needless = maker.make(recipe_of(3, 7, 17))
  expect are_face_up(needless.answer) and not needless.question.stars.is_empty()
  expect needless.face_up() is none

  // Just one of this puzzle's three rivals is face up.
  needed = maker.make(recipe_of(4, 6, 15, needs_stars: true))
  expect needed.rival_count == 3 and needed.face_up()?.rival_count == 1
}
