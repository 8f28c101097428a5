import ./divisions
import ./large_model
import ./model
import ./samples { recipe_of }
import ./sketch { cells_of, pieces_of }

// `all` has every equal division of the puzzle's sheet.
fn expect_good_puzzle(recipe: Recipe, puzzle: Puzzle, all: [Division]) {
  question = puzzle.question
  expect question.piece_count == recipe.piece_count
  expect question.sheet.size == recipe.piece_count * recipe.piece_size
  expect model.with_one_star_each(all, question.stars) == [puzzle.answer]
  expect not all.any(pieces => model.is_straight(pieces))
  expect puzzle.rival_count == all.size - 1
  expect question.stars.size == if all.size == 1 { 0 } else { recipe.piece_count }
  expect not recipe.needs_stars or all.size > 1
  expect model.flaws(puzzle.answer) == []
  expect (puzzle.face_up() is not none) == model.can_be_face_up(puzzle.answer, all)
}

// The model is too slow for larger pieces.
type SolvableSize = Int where 4 <= it <= 7

test "the model finds the key's answer and no other" (
  piece_count: PieceCount,
  piece_size: SolvableSize,
  needs_stars: Bool,
  seed: u64,
) {
  set_time_limit(120s)
  recipe = recipe_of(piece_count, piece_size, seed, needs_stars)
  puzzle = make(recipe)
  all = model.equal_divisions(puzzle.question.sheet, piece_count)
  expect_good_puzzle(recipe, puzzle, all.keys())
  expect large_model.equal_divisions(puzzle.question.sheet, piece_count) == all
}

test "the large model finds the key's answer and no other, at every size" {
  set_time_limit(120s)
  recipe = recipe_of(each(2..5), each(4..17), 1, needs_stars: each(false, true))

  puzzle = make(recipe)
  all = large_model.equal_divisions(puzzle.question.sheet, recipe.piece_count)
  expect_good_puzzle(recipe, puzzle, all.keys())
}

// Each pose makes the search start from another stamp, and so take another route.
test "a large sheet has the same number of divisions from every side" {
  set_time_limit(120s)
  piece_count = each(2, 3, 4)
  puzzle = make(recipe_of(piece_count, each(9, 11), 1, needs_stars: true))
  for pose in Pose.all {
    sheet = grid.in_reading_order(puzzle.question.sheet.map(cell => pose.apply(cell)))
    expect divisions.find_all(sheet, piece_count).size == puzzle.rival_count + 1
  }
}

test "a face-up puzzle has one answer under its own conditions, and needs any stars that it has" {
  set_time_limit(120s)
  (piece_count, piece_size) = each((2, 7), (3, 5), (4, 4))
  var with_stars = 0, without_stars = 0
  for seed in u64(0)..60 {
    plain = make(recipe_of(piece_count, piece_size, seed, needs_stars: seed % 2 == 0))
    all = model.equal_divisions(plain.question.sheet, piece_count).keys()
    expect (plain.face_up() is not none) == model.can_be_face_up(plain.answer, all)

    puzzle = plain.face_up() else continue
    allowed = all.filter(pieces => model.is_face_up(pieces))
    expect model.with_one_star_each(allowed, puzzle.question.stars) == [puzzle.answer]
    expect puzzle.question.stars.is_empty() == (allowed.size == 1)
    if allowed.size == 1 { without_stars += 1 } else { with_stars += 1 }
  }

  expect without_stars > 0 and (with_stars > 0 or piece_count == 2)
}

test "a seed repeats its puzzle, and other seeds make others" {
  recipe = recipe_of(3, 8, 0)
  expect make(recipe) == make(recipe)

  sheets = List.filled_by(20, seed => make(Recipe { ..recipe, seed: u64(seed) }).question.sheet)
  expect Set.of(sheets).size == 20
}

test "dull sheets are passed over" {
  expect not is_dull(pieces_of("A.../AAB./ABBB"))
  expect is_dull(pieces_of("AAA./ABBB/.B.."))            // No copy is turned or flipped.
  expect is_dull(pieces_of("AAAB/..CB/..CB/..C."))       // The pieces are plain strips.
  expect is_dull(pieces_of("AAAB/ABBB"))                 // The sheet is symmetrical.
  expect is_dull(pieces_of("AAAB/A..B/CCBB/.C../.C.."))  // The sheet has a hole.
  expect is_dull(pieces_of("A.../AAB./ABBB/.CCC/..C."))  // C comes off with a straight tear.
}

// Small pieces have flaws most often, so this is where a missing check would show.
test "no puzzle has a hole, a symmetry, rectangles, no turned piece or a straight first tear" {
  set_time_limit(120s)
  piece_count = each(2..5)
  piece_size = each(4..10)
  for seed in 0..100 {
    puzzle = make(recipe_of(piece_count, piece_size, u64(seed)))
    expect model.flaws(puzzle.answer) == []
  }
}

test "a fitted sheet is dull just if the model finds a flaw in it" {
  set_time_limit(120s)
  var rng = random.new(1), lone_flaws = Set<model.Flaw>()
  for piece_count in 2..=4 {
    for piece_size in 4..=16 {
      for _ in 0..60 {
        pieces = fit_copies(grow_shape(piece_size, edit rng), piece_count, edit rng)
        flaws = model.flaws(pieces)
        expect is_dull(pieces) == not flaws.is_empty()
        expect is_rectangle(pieces[0]) == flaws.has(:rectangle)
        if flaws is [flaw] { lone_flaws.add(flaw) }
      }
    }
  }

  // Each check has been the only one to catch some sheet. Rectangles are the exception, since so
  // few of them either come apart along a straight line or close around a hole.
  expect lone_flaws == Set.of(model.Flaw.all.filter(flaw => flaw != :rectangle))
}

test "a hole is a gap that can't be reached from outside by sides" {
  expect has_hole(cells_of(each("###/#.#/###", "##./#.#/###")))
  expect not has_hole(cells_of(each("#.#/#.#/###", "#")))
}
