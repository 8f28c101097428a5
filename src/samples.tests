// Puzzles for the tests that read back what's printed and drawn.
import ./maker { Recipe }
import ./puzzles { Puzzle }

// Runs the test with four puzzles of each number and size of pieces. Half of the small ones have to
// have stars, which would take seconds to find for a large one.
pub fn each_puzzle() -> Puzzle {
  piece_count = each(2..5)
  piece_size = each(4..17)
  seed = u64(each(0..4))
  maker.make(Recipe { piece_count, piece_size, needs_stars: piece_size <= 9 and seed < 2, seed })
}
