// Saves each puzzle's pictures in the folder that --out names.
import io
import ./choosing { Choice }
import ./command_line { Options }
import ./pages
import ./printing
import ./requests { Entry }

pub data Saved {
  names: List<List<Text>>,   // for each puzzle, the pictures that were saved
  failures: List<io.Error>,  // each different reason that one wasn't
}

// A picture that can't be saved stops the rest of its puzzle's, but not those of other puzzles.
pub fn save_all(choice: Choice, options: Options) -> Saved {
  claim if result.failures.is_empty() { save_pictures never failed }

  entries = choice.entries()
  var names = List.filled(entries.size, List<Text>()), failures = List<io.Error>()
  folder = options.out else return Saved { names, failures }
  for at, entry in entries {
    var pictures = puzzle_and_key(entry)
    if choice is :series(series) { pictures.push(column(entry, series.previous(at))) }

    save_pictures(folder.path(), pictures, options.record?.path(), edit names[at]) catch e {
      _ = failures.push_unique(e)
    }
  }

  Saved { names, failures }
}

data Picture { name: Text, svg: Text }

fn puzzle_and_key(entry: Entry) -> List<Picture> {
  number = entry.recipe.sheet_number()
  [
    Picture { name: "{number}-puzzle.svg", svg: pages.puzzle(entry.puzzle.question, number) },
    Picture { name: "{number}-key.svg", svg: pages.key(entry.puzzle, number) },
  ]
}

fn column(entry: Entry, previous: Entry?) -> Picture {
  number = entry.recipe.sheet_number()
  last_time = previous.map(last => pages.LastTime {
    solved: last.puzzle,
    sheet_number: last.recipe.sheet_number(),
  })

  Picture {
    name: "{number}-column.svg",
    svg: pages.column(entry.puzzle.question, number, last_time),
  }
}

// `saved` gets the name of each picture that's saved, even if a later one fails.
fn save_pictures(folder: Path, pictures: [Picture], record_path: Path?, edit saved: List<Text>) {
  io.make_folders(folder)
  for Picture { name, svg } in pictures {
    save_picture("{folder}/{name}", svg, record_path)
    saved.push(name)
  }
}

fn save_picture(path: Path, svg: Str, record_path: Path?) {
  if record_path is some(kept) and io.is_same_file(path, kept) {
    fail io.Error { path: "{path.display()} (the record)", reason: :exists }
  }

  if io.is_same_file(path, printing.standard_output()) {
    fail io.Error { path: "{path.display()} (standard output)", reason: :exists }
  }

  io.save(path, svg)
}
