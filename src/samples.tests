// Puzzles for the tests that read back what's printed and drawn.
import ./maker { Recipe }
import ./puzzles { Puzzle }

// Runs the test with four puzzles of each number and size of pieces. Half of the small ones have to
// have stars, which would take seconds to find for a large one.
pub fn each_puzzle() -> Puzzle {
  piece_count = each(2..5)
  piece_size = each(4..17)
  seed = u64(each(0..4))
  maker.make(Recipe { piece_count, piece_size, needs_stars: piece_size <= 9 and seed < 2, seed })
}

// Runs the test with the first face-up puzzle of each number and size of pieces.
pub fn each_face_up_puzzle() -> Puzzle {
  var recipe = Recipe {
    piece_count: each(2..5),
    piece_size: each(4..17),
    needs_stars: false,
    seed: 0,
  }

  while recipe.seed < 1000 {
    if maker.make(recipe).face_up() is some(puzzle) { return puzzle }
    recipe.seed += 1
  }

  panic("no puzzle is face up")
}
