// Chooses the puzzles for a regular column, which mustn't repeat itself.
import ./grid { Cell }
import ./maker { Recipe }
import ./puzzles { Puzzle }

pub type Count = Int where 1 <= it <= 60

const max_passed_in_a_row = 1000

// A puzzle, with the recipe that makes it.
pub type Entry { pub readonly recipe: Recipe, pub readonly puzzle: Puzzle }

pub fn Entry.new(recipe: Recipe) -> Entry { Entry { recipe, puzzle: maker.make(recipe) } }

pub data Series { last_recorded: Entry?, entries: List<Entry> }

// Returns the puzzle before the one at this position.
pub fn Series.previous(self, position: Size) -> Entry? {
  if position == 0 { @last_recorded } else { @entries[position - 1] }
}

pub data RanOut { found: Size, wanted: Count }

pub RanOut is Shown {
  fn text(self) -> LogLine {
    "ran out of new sheets: found {@found} of {@wanted} puzzles; larger pieces give more sheets"
  }
}

// Tries each seed in turn, from the first recipe's, for puzzles that can follow the recorded ones.
pub fn choose(first: Recipe, count: Count, recorded: [Recipe]) -> Series {
  // A large puzzle can take seconds to make, and only a sheet with as many stamps can be repeated.
  var sheets = recorded
    .filter(recipe => stamp_count(recipe) == stamp_count(first))
    .map(recipe => maker.make(recipe).question.sheet)

  var series = Series { last_recorded: recorded.last().map(recipe => Entry(recipe)), entries: [] }
  var passed_in_a_row = 0
  for seed in first.seed..=u64.max_value() {
    entry = Entry(Recipe { ..first, seed })
    if is_passed_over(entry.puzzle, sheets, series.previous(series.entries.size)) {
      passed_in_a_row += 1
      if passed_in_a_row == max_passed_in_a_row { break }
    } else {
      passed_in_a_row = 0
      sheets.push(entry.puzzle.question.sheet)
      series.entries.push(entry)
      if series.entries.size == count { return series }
    }
  }

  fail RanOut { found: series.entries.size, wanted: count }
}

fn stamp_count(recipe: Recipe) -> Int { recipe.piece_count * recipe.piece_size }

fn is_passed_over(puzzle: Puzzle, earlier_sheets: [List<Cell>], previous: Entry?) -> Bool {
  is_nearly_a_rectangle(puzzle.question.sheet)
    or (previous is some(last) and grid.is_same_shape(puzzle.answer[0], last.puzzle.answer[0]))
    or earlier_sheets.any(earlier => grid.is_same_shape(puzzle.question.sheet, earlier))
}

fn is_nearly_a_rectangle(sheet: [Cell]) -> Bool {
  box = grid.bounds(sheet)
  box.width * box.height - sheet.size <= 2
}
