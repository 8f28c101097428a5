import cli
import io
import ./maker { PieceCount, PieceSize, Recipe }
import ./pages
import ./plain_text
import ./series { Entry, Series }
import ./wording

// Makes a puzzle in which a ragged sheet of stamps has to be torn into pieces of the same shape.
data Options {
  pieces: PieceCount = 3,  // how many pieces
  size: PieceSize = 7,     // how many stamps in each piece
  stars: Bool,             // keep looking until a sheet needs stars
  seed: u64?,              // make this numbered puzzle, and not a random one
  answer: Bool,            // print the answer too
  out: cli.File?,          // save the puzzle and its key in this folder, as SVG
  count: series.Count?,    // make a series of this many puzzles, in which no sheet repeats
}

Options is cli.Cli {
  pieces as "-p --pieces", size as "-n --size", seed as "-s --seed", out as "-o --out FOLDER"
}

fn Options.is_series(self) -> Bool { @count is not none }

// A seed that's chosen for the user is short enough to copy from a printed page.
const random_seeds = 1_000_000

// Returns the options that make this puzzle again.
fn options_for(recipe: Recipe) -> Text {
  stars = if recipe.needs_stars { " --stars" } else { "" }
  "--pieces {recipe.piece_count} --size {recipe.piece_size}{stars} --seed {recipe.seed}"
}

fn text_for(entry: Entry, shows_answer: Bool) -> List<Text> {
  var lines: List<Text> = ["{wording.title}\n", plain_text.puzzle(entry.puzzle.question)]
  if shows_answer { lines.push(plain_text.key(entry.puzzle)) }
  lines.push("To make it again: tear {options_for(entry.recipe)}")
  lines
}

// Adds a line to the output for each picture that it saves.
fn save_pictures(folder: Path, entry: Entry, edit output: List<Text>) {
  (puzzle, number) = (entry.puzzle, entry.recipe.sheet_number())
  io.make_folders(folder)
  save_picture(folder, "{number}-puzzle.svg", pages.puzzle(puzzle.question, number), edit output)
  save_picture(folder, "{number}-key.svg", pages.key(puzzle, number), edit output)
}

fn save_picture(folder: Path, name: Str, svg: Str, edit output: List<Text>) {
  io.save("{folder}/{name}", svg)
  output.push("Saved {name}")
}

fn make_puzzles(options: Options) -> Series {
  first = Recipe {
    piece_count: options.pieces,
    piece_size: options.size,
    needs_stars: options.stars,
    seed: options.seed else u64(Random.below(random_seeds)),
  }

  if not options.is_series() {
    return Series { last_recorded: none, entries: [Entry(first)] }
  }

  series.choose(first, options.count else 1, [])
}

fn main() -> u8 {
  // A print ends the program if its reader has left, so every file is saved before the first one.
  claim before io.save(_, _) { Console.print never called }
  claim never uses files except [io.make_folders, io.save]
  claim never uses Stdout except [Console.print, io.write_stdout, cli.read, cli.report]

  options = cli.read<Options>("tear") catch e { return cli.report(e) }
  made = make_puzzles(options) catch e { return io.report(1, "tear: {e}") }

  var output = List<Text>(), failures = List<io.Error>()
  for at, entry in made.entries {
    if at > 0 { output.push("") }
    output.append(text_for(entry, options.answer))
    if options.out is some(folder) {
      save_pictures(folder.path(), entry, edit output) catch e { _ = failures.push_unique(e) }
    }
  }

  if not failures.is_empty() {
    // Unlike a print, this can't end the program before the failures have been reported.
    io.write_stdout("{output.join("\n")}\n") catch _ {}
    for failure in failures { Log.line("tear: {failure}") }
    return 1
  }

  Console.print(output.join("\n"))
  0
}
