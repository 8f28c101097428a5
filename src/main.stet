import cli
import io
import ./maker { PieceCount, PieceSize, Recipe }
import ./pages
import ./plain_text
import ./puzzles { Puzzle }
import ./wording

// Makes a puzzle in which a ragged sheet of stamps has to be torn into pieces of the same shape.
data Options {
  pieces: PieceCount = 3,  // how many pieces
  size: PieceSize = 7,     // how many stamps in each piece
  stars: Bool,             // keep looking until a sheet needs stars
  seed: u64?,              // make this numbered puzzle, and not a random one
  answer: Bool,            // print the answer too
  out: cli.File?,          // save the puzzle and its key in this folder, as SVG
}

Options is cli.Cli {
  pieces as "-p --pieces", size as "-n --size", seed as "-s --seed", out as "-o --out FOLDER"
}

// A seed that's chosen for the user is short enough to copy from a printed page.
const random_seeds = 1_000_000

// Returns the options that make this puzzle again.
fn options_for(recipe: Recipe) -> Text {
  stars = if recipe.needs_stars { " --stars" } else { "" }
  "--pieces {recipe.piece_count} --size {recipe.piece_size}{stars} --seed {recipe.seed}"
}

// Each recipe has its own number, so a new puzzle never replaces a different one's files.
fn sheet_number(recipe: Recipe) -> Text {
  stars = if recipe.needs_stars { "-stars" } else { "" }
  "{recipe.piece_count}x{recipe.piece_size}{stars}-{recipe.seed}"
}

// Adds a line to the output for each picture that it saves.
fn save_pictures(folder: Path, number: Str, puzzle: Puzzle, edit output: List<Text>) {
  io.make_folders(folder)
  save_picture(folder, "{number}-puzzle.svg", pages.puzzle(puzzle.question, number), edit output)
  save_picture(folder, "{number}-key.svg", pages.key(puzzle, number), edit output)
}

fn save_picture(folder: Path, name: Str, svg: Str, edit output: List<Text>) {
  io.save("{folder}/{name}", svg)
  output.push("Saved {name}")
}

fn main() -> u8 {
  // A print ends the program if its reader has left, so every file is saved before the first one.
  claim before io.save(_, _) { Console.print never called }
  claim never uses files except [io.make_folders, io.save]
  claim never uses Stdout except [Console.print, io.write_stdout, cli.read, cli.report]

  options = cli.read<Options>("tear") catch e { return cli.report(e) }
  recipe = Recipe {
    piece_count: options.pieces,
    piece_size: options.size,
    needs_stars: options.stars,
    seed: options.seed else u64(Random.below(random_seeds)),
  }

  puzzle = maker.make(recipe)

  var output: List<Text> = ["{wording.title}\n", plain_text.puzzle(puzzle.question)]
  if options.answer { output.push(plain_text.key(puzzle)) }
  output.push("To make it again: tear {options_for(recipe)}")
  if options.out is some(folder) {
    save_pictures(folder.path(), sheet_number(recipe), puzzle, edit output) catch e {
      // Unlike a print, this can't end the program before the failure has been reported.
      io.write_stdout("{output.join("\n")}\n") catch _ {}
      return io.report(1, "tear: {e}")
    }
  }

  Console.print(output.join("\n"))
  0
}
