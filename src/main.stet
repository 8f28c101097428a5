import cli
import ./maker { PieceCount, PieceSize, Recipe }
import ./plain_text
import ./wording

// Makes a puzzle in which a ragged sheet of stamps has to be torn into pieces of the same shape.
data Options {
  pieces: PieceCount = 3,  // how many pieces
  size: PieceSize = 7,     // how many stamps in each piece
  stars: Bool,             // keep looking until a sheet needs stars
  seed: u64?,              // make this numbered puzzle, and not a random one
  answer: Bool,            // print the answer too
}

Options is cli.Cli {
  pieces as "-p --pieces", size as "-n --size", seed as "-s --seed"
}

// A seed that's chosen for the user is short enough to copy from a printed page.
const random_seeds = 1_000_000

// Returns the options that make this puzzle again.
fn options_for(recipe: Recipe) -> Text {
  stars = if recipe.needs_stars { " --stars" } else { "" }
  "--pieces {recipe.piece_count} --size {recipe.piece_size}{stars} --seed {recipe.seed}"
}

fn main() -> u8 {
  options = cli.read<Options>("tear") catch e { return cli.report(e) }
  recipe = Recipe {
    piece_count: options.pieces,
    piece_size: options.size,
    needs_stars: options.stars,
    seed: options.seed else u64(Random.below(random_seeds)),
  }

  puzzle = maker.make(recipe)

  Console.print("{wording.title}\n\n{plain_text.puzzle(puzzle.question)}")
  if options.answer { Console.print(plain_text.key(puzzle)) }
  Console.print("To make it again: tear {options_for(recipe)}")
  0
}
