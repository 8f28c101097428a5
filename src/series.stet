// Chooses the puzzles for a regular column, which mustn't repeat itself.
import ./grid { Cell }
import ./maker { Recipe }
import ./proofs/counting
import ./puzzles { Puzzle }
import ./requests { Entry, RanOut, Request }
import ./rules

pub type Count = Int where 1 <= it <= 60

pub data Series { last_recorded: Entry?, entries: List<Entry> }

// Returns the puzzle before the one at this position.
pub fn Series.previous(self, position: Size) -> Entry? {
  if position == 0 { @last_recorded } else { @entries[position - 1] }
}

spec fn repeats_sheet(puzzle: Puzzle, earlier: Puzzle) -> Bool {
  rules.same_shape(puzzle.question.sheet, earlier.question.sheet)
}

// All of a puzzle's pieces have the shape of its first.
spec fn repeats_piece(puzzle: Puzzle, earlier: Puzzle) -> Bool {
  puzzle.answer.first() is some(piece)
    and earlier.answer.first() is some(other)
    and rules.same_shape(piece, other)
}

spec fn repeats_record(puzzle: Puzzle, recorded: [Recipe]) -> Bool {
  any earlier: Entry {
    recorded.has(earlier.recipe) and repeats_sheet(puzzle, earlier.puzzle)
  }
}

spec fn Series.has_new_sheets(self, recorded: [Recipe]) -> Bool {
  (every entry in @entries { not repeats_record(entry.puzzle, recorded) })
    and every j in 0..@entries.size {
      every i in 0..j { not repeats_sheet(@entries[j].puzzle, @entries[i].puzzle) }
    }
}

spec fn Series.changes_pieces(self) -> Bool {
  (if @entries.first() is some(entry) and @last_recorded is some(last) {
    not repeats_piece(entry.puzzle, last.puzzle)
  })
    and every at in 1..@entries.size {
      not repeats_piece(@entries[at].puzzle, @entries[at - 1].puzzle)
    }
}

// Chooses puzzles that can follow the recorded ones. The search for each starts just after the seed
// of the one before.
pub fn choose(request: Request, count: Count, recorded: [Recipe]) -> Series {
  claim if succeeds { result.entries.size == count }
  claim if succeeds { result.last_recorded?.recipe == recorded.last() }
  claim if succeeds { result.has_new_sheets(recorded) and result.changes_pieces() }
  claim if succeeds {
    every entry in result.entries { entry.is_as_asked(request) }
  }

  var sheets = sheets_of_size(request.recipe.stamp_count(), recorded)
  var series = Series { last_recorded: last_entry(recorded), entries: [] }
  var seed = request.recipe.seed
  loop {
    invariant series.has_new_sheets(recorded) and series.changes_pieces()
    invariant every chosen in series.entries { sheets.has(chosen.puzzle.question.sheet) }

    previous = series.previous(series.entries.size)
    entry =
      request.with_seed(seed).find(next => can_follow(next.puzzle, sheets, previous)) else break
    proof other_sizes_are_no_repeats(entry.puzzle, sheets, recorded)
    sheets.push(entry.puzzle.question.sheet)
    series.entries.push(entry)
    if series.entries.size == count { return series }

    seed = entry.recipe.seed.checked_add(1) else break
  }

  fail RanOut { request, found: series.entries.size, wanted: count }
}

// A record doesn't say which puzzles were face up, but a seed has the same answer either way.
fn last_entry(recorded: [Recipe]) -> Entry? { Request { recipe: try recorded.last() }.entry() }

spec fn has_sheets_of_size(sheets: [List<Cell>], size: Int, recorded: [Recipe]) -> Bool {
  every earlier: Entry {
    if recorded.has(earlier.recipe) and earlier.recipe.stamp_count() == size {
      sheets.has(earlier.puzzle.question.sheet)
    }
  }
}

// A large puzzle can take seconds to make, so this makes only those that could be repeated.
fn sheets_of_size(size: Int, recorded: [Recipe]) -> List<List<Cell>> {
  claim has_sheets_of_size(result, size, recorded)

  recorded
    .filter(recipe => recipe.stamp_count() == size)
    .map(recipe => maker.make(recipe).question.sheet)
}

proof fn other_sizes_are_no_repeats(puzzle: Puzzle, sheets: [List<Cell>], recorded: [Recipe]) {
  require has_sheets_of_size(sheets, puzzle.question.sheet.size, recorded)
  require every sheet in sheets { not rules.same_shape(puzzle.question.sheet, sheet) }
  claim not repeats_record(puzzle, recorded)

  prove every earlier: Entry {
    if repeats_sheet(puzzle, earlier.puzzle) {
      puzzle.question.sheet.size == earlier.recipe.stamp_count()
    }
  } by {
    counting.same_shapes_are_as_large(puzzle.question.sheet, earlier.puzzle.question.sheet)
  }
}

fn can_follow(puzzle: Puzzle, earlier_sheets: [List<Cell>], previous: Entry?) -> Bool {
  claim if result {
    every earlier in earlier_sheets { not rules.same_shape(puzzle.question.sheet, earlier) }
  }

  claim if result and previous is some(last) { not repeats_piece(puzzle, last.puzzle) }

  not is_nearly_a_rectangle(puzzle.question.sheet)
    and not (previous is some(last) and grid.is_same_shape(puzzle.answer[0], last.puzzle.answer[0]))
    and not earlier_sheets.any(earlier => grid.is_same_shape(puzzle.question.sheet, earlier))
}

fn is_nearly_a_rectangle(sheet: [Cell]) -> Bool {
  box = grid.bounds(sheet)
  box.width * box.height - sheet.size <= 2
}
