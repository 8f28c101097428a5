// The options, and how they stand for a puzzle. The comments on `Options` are the text of --help.
import cli
import ./maker { PieceCount, PieceSize, Recipe }
import ./requests { Entry, Request }
import ./series

// Makes a puzzle in which a ragged sheet of stamps has to be torn into pieces of the same shape.
pub data Options {
  pieces: PieceCount = 3,  // how many pieces
  size: PieceSize = 7,     // how many stamps in each piece
  stars: Bool,             // keep looking until a sheet needs stars
  face_up: Bool,           // try each next seed until no piece has to be flipped over
  seed: u64?,              // make this numbered puzzle, and not a random one
  answer: Bool,            // print the answer too
  out: cli.File?,          // save the puzzle, its key and any column in this folder, as SVG
  count: series.Count?,    // make a series of this many puzzles, in which no sheet repeats
  record: cli.File?,       // make a series that follows the sheets in this file, and add it there
}

pub Options is cli.Cli {
  pieces as "-p --pieces",
  size as "-n --size",
  seed as "-s --seed",
  out as "-o --out FOLDER",
  record as "--record FILE"
}

// A seed that's chosen for the user is short enough to copy from a printed page.
const random_seeds = 1_000_000

pub fn Options.request(self) -> Request {
  recipe = Recipe {
    piece_count: @pieces,
    piece_size: @size,
    needs_stars: @stars,
    seed: @seed else u64(Random.below(random_seeds)),
  }

  Request { recipe, is_face_up: @face_up }
}

// Returns the options that make this puzzle again.
pub fn options_for(entry: Entry) -> Text {
  recipe = entry.recipe
  stars = if recipe.needs_stars { " --stars" } else { "" }
  face_up = if entry.puzzle.question.is_face_up { " --face-up" } else { "" }
  "--pieces {recipe.piece_count} --size {recipe.piece_size}{stars}{face_up} --seed {recipe.seed}"
}
