// Chooses puzzles by trying seeds in turn, for a regular column, which mustn't repeat itself, or
// for a puzzle that's face up.
import ./grid { Cell }
import ./maker { Recipe }
import ./proofs/counting
import ./puzzles { Puzzle }
import ./rules

pub type Count = Int where 1 <= it <= 60

const max_passed_in_a_row = 1000

// A puzzle, with the recipe that makes it.
pub type Entry { pub readonly recipe: Recipe, pub readonly puzzle: Puzzle }
  claim @puzzle == maker.make(@recipe) or @puzzle == maker.make(@recipe).face_up()
  claim @puzzle.question.sheet.size == stamp_count(@recipe)

pub fn Entry.new(recipe: Recipe) -> Entry { Entry { recipe, puzzle: maker.make(recipe) } }

// Returns none if the puzzle has to be face up, and can't be.
fn entry_for(recipe: Recipe, is_face_up: Bool) -> Entry? {
  claim if result is some(entry) { entry.recipe == recipe and entry.is_as_asked(is_face_up) }

  puzzle = maker.make(recipe)
  Entry { recipe, puzzle: if is_face_up { try puzzle.face_up() } else { puzzle } }
}

spec fn Entry.is_as_asked(self, is_face_up: Bool) -> Bool {
  @puzzle.question.is_face_up == is_face_up
    and if is_face_up {
      rules.needs_no_flip(@puzzle.answer)
    } else {
      @puzzle == maker.make(@recipe)
    }
}

pub data Series { last_recorded: Entry?, entries: List<Entry> }

// Returns the puzzle before the one at this position.
pub fn Series.previous(self, position: Size) -> Entry? {
  if position == 0 { @last_recorded } else { @entries[position - 1] }
}

pub table Advice | message: LogLine {
  larger_pieces  | "larger pieces give more sheets"
  no_stars       | "few face-up sheets need stars, so try without --stars"
}

fn advice_for(recipe: Recipe, is_face_up: Bool) -> Advice {
  if recipe.needs_stars and is_face_up { :no_stars } else { :larger_pieces }
}

pub data RanOut { found: Size, wanted: Count, advice: Advice }

pub RanOut is Shown {
  fn text(self) -> LogLine {
    "ran out of new sheets: found {@found} of {@wanted} puzzles; {@advice.message}"
  }
}

spec fn repeats_sheet(puzzle: Puzzle, earlier: Puzzle) -> Bool {
  rules.same_shape(puzzle.question.sheet, earlier.question.sheet)
}

// All of a puzzle's pieces have the shape of its first.
spec fn repeats_piece(puzzle: Puzzle, earlier: Puzzle) -> Bool {
  puzzle.answer.first() is some(piece)
    and earlier.answer.first() is some(other)
    and rules.same_shape(piece, other)
}

spec fn repeats_record(puzzle: Puzzle, recorded: [Recipe]) -> Bool {
  any earlier: Entry {
    recorded.has(earlier.recipe) and repeats_sheet(puzzle, earlier.puzzle)
  }
}

spec fn Series.has_new_sheets(self, recorded: [Recipe]) -> Bool {
  (every entry in @entries { not repeats_record(entry.puzzle, recorded) })
    and every j in 0..@entries.size {
      every i in 0..j { not repeats_sheet(@entries[j].puzzle, @entries[i].puzzle) }
    }
}

spec fn Series.changes_pieces(self) -> Bool {
  (if @entries.first() is some(entry) and @last_recorded is some(last) {
    not repeats_piece(entry.puzzle, last.puzzle)
  })
    and every at in 1..@entries.size {
      not repeats_piece(@entries[at].puzzle, @entries[at - 1].puzzle)
    }
}

// No seed from the first recipe's up to `end` makes a puzzle that can be face up.
spec fn are_passed_over(first: Recipe, end: Int) -> Bool {
  every seed: u64 {
    if first.seed <= seed < end { maker.make(Recipe { ..first, seed }).face_up() is none }
  }
}

// Tries each seed in turn, from the first recipe's, for a puzzle that isn't part of a series.
pub fn choose_alone(first: Recipe, is_face_up: Bool) -> Entry {
  claim if succeeds { result.is_as_asked(is_face_up) }
  claim if not is_face_up { succeeds and result.recipe == first }

  // It takes the first puzzle that it can, and tries exactly 1,000 seeds, if there are that many.
  claim if succeeds {
    result.recipe == Recipe { ..first, seed: result.recipe.seed }
      and first.seed <= result.recipe.seed < first.seed + 1000
      and are_passed_over(first, result.recipe.seed)
  }

  claim if fails { are_passed_over(first, first.seed + 1000) }

  var passed_in_a_row = 0
  for seed in first.seed..=u64.max_value() {
    invariant passed_in_a_row == seed - first.seed and passed_in_a_row < max_passed_in_a_row
    invariant are_passed_over(first, seed)
    invariant is_face_up or passed_in_a_row == 0

    if entry_for(Recipe { ..first, seed }, is_face_up) is some(entry) { return entry }

    passed_in_a_row += 1
    if passed_in_a_row == max_passed_in_a_row { break }
  }

  fail RanOut { found: 0, wanted: 1, advice: advice_for(first, is_face_up) }
}

// Tries each seed in turn, from the first recipe's, for puzzles that can follow the recorded ones.
pub fn choose(first: Recipe, count: Count, recorded: [Recipe], is_face_up: Bool) -> Series {
  claim if succeeds { result.entries.size == count }
  claim if succeeds { result.last_recorded?.recipe == recorded.last() }
  claim if succeeds { result.has_new_sheets(recorded) and result.changes_pieces() }
  claim if succeeds {
    every entry in result.entries { entry.is_as_asked(is_face_up) }
  }

  var sheets = sheets_of_size(stamp_count(first), recorded)
  var series = Series { last_recorded: recorded.last().map(recipe => Entry(recipe)), entries: [] }
  var passed_in_a_row = 0
  for seed in first.seed..=u64.max_value() {
    invariant series.has_new_sheets(recorded) and series.changes_pieces()
    invariant every chosen in series.entries { chosen.is_as_asked(is_face_up) }
    invariant every chosen in series.entries { sheets.has(chosen.puzzle.question.sheet) }

    if entry_for(Recipe { ..first, seed }, is_face_up) is some(entry)
        and not is_passed_over(entry.puzzle, sheets, series.previous(series.entries.size)) {
      proof other_sizes_are_no_repeats(entry.puzzle, sheets, recorded)
      passed_in_a_row = 0
      sheets.push(entry.puzzle.question.sheet)
      series.entries.push(entry)
      if series.entries.size == count { return series }
    } else {
      passed_in_a_row += 1
      if passed_in_a_row == max_passed_in_a_row { break }
    }
  }

  fail RanOut { found: series.entries.size, wanted: count, advice: advice_for(first, is_face_up) }
}

spec fn has_sheets_of_size(sheets: [List<Cell>], size: Int, recorded: [Recipe]) -> Bool {
  every earlier: Entry {
    if recorded.has(earlier.recipe) and stamp_count(earlier.recipe) == size {
      sheets.has(earlier.puzzle.question.sheet)
    }
  }
}

// A large puzzle can take seconds to make, so this makes only those that could be repeated.
fn sheets_of_size(size: Int, recorded: [Recipe]) -> List<List<Cell>> {
  claim has_sheets_of_size(result, size, recorded)

  recorded
    .filter(recipe => stamp_count(recipe) == size)
    .map(recipe => maker.make(recipe).question.sheet)
}

proof fn other_sizes_are_no_repeats(puzzle: Puzzle, sheets: [List<Cell>], recorded: [Recipe]) {
  require has_sheets_of_size(sheets, puzzle.question.sheet.size, recorded)
  require every sheet in sheets { not rules.same_shape(puzzle.question.sheet, sheet) }
  claim not repeats_record(puzzle, recorded)

  prove every earlier: Entry {
    if repeats_sheet(puzzle, earlier.puzzle) {
      puzzle.question.sheet.size == stamp_count(earlier.recipe)
    }
  } by {
    counting.same_shapes_are_as_large(puzzle.question.sheet, earlier.puzzle.question.sheet)
  }
}

fn stamp_count(recipe: Recipe) -> Int { recipe.piece_count * recipe.piece_size }

fn is_passed_over(puzzle: Puzzle, earlier_sheets: [List<Cell>], previous: Entry?) -> Bool {
  claim result
    or every earlier in earlier_sheets { not rules.same_shape(puzzle.question.sheet, earlier) }
  claim if previous is some(last) and repeats_piece(puzzle, last.puzzle) { result }

  is_nearly_a_rectangle(puzzle.question.sheet)
    or (previous is some(last) and grid.is_same_shape(puzzle.answer[0], last.puzzle.answer[0]))
    or earlier_sheets.any(earlier => grid.is_same_shape(puzzle.question.sheet, earlier))
}

fn is_nearly_a_rectangle(sheet: [Cell]) -> Bool {
  box = grid.bounds(sheet)
  box.width * box.height - sheet.size <= 2
}
