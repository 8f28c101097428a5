// Finds the puzzle that a run asks for, by trying seeds in turn.
import ./maker { Recipe }
import ./puzzles { Puzzle }
import ./rules

// A kind of puzzle, and the seed to try first.
pub data Request { recipe: Recipe, is_face_up: Bool = false }

// A puzzle, with the recipe that makes it.
pub type Entry { pub readonly recipe: Recipe, pub readonly puzzle: Puzzle }
  claim @puzzle == maker.make(@recipe) or @puzzle == maker.make(@recipe).face_up()
  claim @puzzle.question.sheet.size == @recipe.stamp_count()

pub spec fn Entry.is_as_asked(self, request: Request) -> Bool {
  @puzzle.question.is_face_up == request.is_face_up
    and if request.is_face_up {
      rules.needs_no_flip(@puzzle.answer)
    } else {
      @puzzle == maker.make(@recipe)
    }
}

pub fn Request.with_seed(self, seed: u64) -> Request {
  Request { ..self, recipe: Recipe { ..@recipe, seed } }
}

// Returns the puzzle of this very seed, or none if it has to be face up and can't be.
pub fn Request.entry(self) -> Entry? {
  claim if result is some(entry) { entry.recipe == @recipe and entry.is_as_asked(self) }
  claim (result is none) == (@is_face_up and maker.make(@recipe).face_up() is none)

  puzzle = maker.make(@recipe)
  Entry { recipe: @recipe, puzzle: if @is_face_up { try puzzle.face_up() } else { puzzle } }
}

const max_seeds_in_a_row = 1000

// Tries this seed and each next one, and returns the first puzzle that's wanted. Returns none if
// too many in a row are passed over, or there are no more seeds.
pub fn Request.find(self, is_wanted: fn(Entry) -> Bool) -> Entry? {
  claim if result is some(entry) { entry.is_as_asked(self) and is_wanted(entry) }

  for seed in @recipe.seed..=@recipe.seed.saturating_add(max_seeds_in_a_row - 1) {
    if @with_seed(seed).entry() is some(entry) and is_wanted(entry) { return entry }
  }

  none
}

// No seed from the first recipe's up to `end` makes a puzzle that can be face up.
spec fn none_can_be_face_up(first: Recipe, end: Int) -> Bool {
  every seed: u64 {
    if first.seed <= seed < end { maker.make(Recipe { ..first, seed }).face_up() is none }
  }
}

// Chooses a puzzle that isn't part of a series, and so has no others to differ from.
pub fn choose_alone(request: Request) -> Entry {
  spec first = request.recipe
  claim if succeeds { result.is_as_asked(request) }
  claim if not request.is_face_up { succeeds and result.recipe == first }

  // It takes the first puzzle that it can, and tries exactly 1,000 seeds, if there are that many.
  claim if succeeds {
    result.recipe == Recipe { ..first, seed: result.recipe.seed }
      and first.seed <= result.recipe.seed < first.seed + 1000
      and none_can_be_face_up(first, result.recipe.seed)
  }

  claim if fails { none_can_be_face_up(first, first.seed + 1000) }

  request.find(_ => true) else fail RanOut { request, found: 0, wanted: 1 }
}

pub data RanOut { request: Request, found: Size, wanted: Size }

pub RanOut is Shown {
  fn text(self) -> LogLine {
    "ran out of new sheets: found {@found} of {@wanted} puzzles; {@request.advice()}"
  }
}

fn Request.advice(self) -> LogLine {
  if @recipe.needs_stars and @is_face_up {
    "few face-up sheets need stars, so try without --stars"
  } else {
    "larger pieces give more sheets"
  }
}
