import ./large_model
import ./maker { PieceCount }
import ./model
import ./samples { RepetitiveSize, recipe_of }

pub fn face_up(recipe: Recipe) -> Request { Request { recipe, is_face_up: true } }

pub fn model_can_be_face_up(puzzle: Puzzle) -> Bool {
  model.is_face_up(puzzle.answer)
    and (puzzle.question.stars.is_empty()
      or model.can_be_face_up(
        puzzle.answer,
        large_model.equal_divisions(puzzle.question.sheet, puzzle.answer.size).keys(),
      ))
}

test "a face-up puzzle that's alone is the first that the model accepts" (
  piece_count: PieceCount,
  piece_size: RepetitiveSize,
  seed: u32,
) {
  set_time_limit(120s)
  first = recipe_of(piece_count, piece_size, seed)
  var expected = copy first
  while not model_can_be_face_up(maker.make(expected)) { expected.seed += 1 }
  expect choose_alone(face_up(first)).recipe == expected

  plain = choose_alone(Request { recipe: first })
  expect plain.recipe == first and plain.puzzle == maker.make(first)
}

test "the largest seed is tried for a face-up puzzle, and then the run runs out" {
  last = u64.max_value()
  expect choose_alone(face_up(recipe_of(3, 8, last - 1))).recipe.seed == last
  expect choose_alone(face_up(recipe_of(3, 7, last))) fails RanOut { found: 0, wanted: 1, .. }
}
