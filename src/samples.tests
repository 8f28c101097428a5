// Recipes and puzzles that the tests share.
import ./maker { PieceCount, PieceSize, Recipe }
import ./puzzles { Puzzle }

// Small pieces repeat most often.
pub type RepetitiveSize = Int where 4 <= it <= 6

pub fn recipe_of(
  piece_count: PieceCount,
  piece_size: PieceSize,
  seed: u64,
  needs_stars: Bool = false,
) -> Recipe {
  Recipe { piece_count, piece_size, needs_stars, seed }
}

// Runs the test with four puzzles of each number and size of pieces. Half of the small ones have to
// have stars, which would take seconds to find for a large one.
pub fn each_puzzle() -> Puzzle {
  piece_count = each(2..5)
  piece_size = each(4..17)
  seed = u64(each(0..4))
  maker.make(recipe_of(piece_count, piece_size, seed, needs_stars: piece_size <= 9 and seed < 2))
}

// Runs the test with the first face-up puzzle of each number and size of pieces.
pub fn each_face_up_puzzle() -> Puzzle {
  var recipe = recipe_of(each(2..5), each(4..17), 0)

  while recipe.seed < 1000 {
    if maker.make(recipe).face_up() is some(puzzle) { return puzzle }
    recipe.seed += 1
  }

  panic("no puzzle is face up")
}
