import ./maker { PieceCount }
import ./model
import ./requests { face_up, model_can_be_face_up }
import ./samples { RepetitiveSize, recipe_of }
import ./sketch { cells_of }

fn seeds(first: Recipe, count: Count, recorded: [Recipe] = []) -> List<u64> {
  seeds_of(choose(Request { recipe: first }, count, recorded))
}

fn seeds_of(series: Series) -> List<u64> { series.entries.map(entry => entry.recipe.seed) }

// A slow and obvious reading of README.md's rules for a series. It returns too few recipes if the
// series runs out.
fn model_series(request: Request, count: Int, recorded: [Recipe]) -> List<Recipe> {
  var earlier = recorded.map(recipe => maker.make(recipe).answer), chosen = List<Recipe>()
  var next = request.recipe, start_of_gap = request.recipe.seed
  while chosen.size < count and next.seed - start_of_gap < 1000 {
    puzzle = maker.make(next)
    is_chosen = model.can_follow(earlier, puzzle.answer)
      and (not request.is_face_up or model_can_be_face_up(puzzle))
    if is_chosen {
      earlier.push(puzzle.answer)
      chosen.push(next)
    }

    if next.seed == u64.max_value() { break }
    next.seed += 1
    if is_chosen { start_of_gap = next.seed }
  }

  chosen
}

fn expect_model_series(request: Request, count: Count, recorded: [Recipe]) {
  expected = model_series(request, count, recorded)
  series = choose(request, count, recorded) catch e {
    expect e.found == expected.size and expected.size < count
    return
  }

  expect series.entries.size == count and series.entries.map(entry => entry.recipe) == expected
  for at, entry in series.entries {
    plain = maker.make(entry.recipe)
    expect entry.puzzle == if request.is_face_up { plain.face_up() } else { some(plain) }
    expect series.previous(at)?.recipe == (recorded + expected[..at]).last()
  }
}

type SmallCount = Int where 1 <= it <= 8

test "a series has the puzzles that the model chooses" (
  piece_count: PieceCount,
  piece_size: RepetitiveSize,
  seed: u64,
  count: SmallCount,
  recorded: List<(PieceCount, RepetitiveSize, u8, Bool)>,
) {
  set_time_limit(120s)
  expect_model_series(
    Request { recipe: recipe_of(piece_count, piece_size, seed) },
    count,
    recorded.map(((pieces, size, number, stars)) => recipe_of(pieces, size, number, stars)),
  )
}

test "a face-up series has the puzzles that the model chooses, even if it runs out" {
  set_time_limit(120s)
  first = each(
    recipe_of(3, 7, 1),
    recipe_of(4, 5, 1, needs_stars: true),
    recipe_of(2, 5, 1),
    recipe_of(4, 4, 1),
    recipe_of(2, 4, 1),
  )
  recorded = List.filled_by(10, at => Recipe { ..first, seed: u64(3 * at) })
  expect_model_series(face_up(first), 15, recorded)
}

test "the longest series agrees with the model too, even if it runs out" {
  set_time_limit(120s)
  first = each(
    recipe_of(3, 7, 1),
    recipe_of(3, 7, 1, needs_stars: true),
    recipe_of(2, 5, 1),
    recipe_of(2, 6, 1, needs_stars: true),
  )
  expect_model_series(Request { recipe: first }, 60, [])
}

test "a recorded sheet isn't repeated with other stars or another number of pieces" {
  in_two = List.filled_by(100, seed => recipe_of(2, 6, u64(seed), needs_stars: seed % 2 == 0))
  outlines = in_two.map(recipe => model.shape_of(maker.make(recipe).question.sheet))
  var repeats = 0
  for seed in u64(0)..100 {
    first = recipe_of(3, 4, seed)
    outline = model.shape_of(maker.make(first).question.sheet)
    twin = outlines.find(outline) else continue
    if seeds(first, 1) == [seed] { repeats += 1 }
    expect seeds(first, 1, [in_two[twin], recipe_of(3, 7, 1)]) != [seed]
  }

  expect repeats > 0
}

test "a piece can come back, but not in the very next puzzle" {
  (earlier, same_piece) = (recipe_of(3, 7, 43), recipe_of(3, 7, 44))
  expect seeds(same_piece, 1, [earlier]) == [45]
  expect seeds(same_piece, 1, [earlier, recipe_of(2, 6, 2)]) == [44]
}

test "a sheet has to be at least three stamps short of a rectangle" {
  expect is_nearly_a_rectangle(cells_of(each("###./####/####", "###./####/#.##")))
  expect not is_nearly_a_rectangle(cells_of("##../####/#.##"))
}

test "the largest seed is tried, and then the series runs out" {
  last = recipe_of(3, 7, u64.max_value())
  expect seeds(last, 1) == [u64.max_value()]
  expect seeds(last, 2) fails RanOut { found: 1, wanted: 2, .. }
  expect seeds(last, 1, [last]) fails RanOut { found: 0, wanted: 1, .. }
}

// No other seed from 22 to 2022 gives the sheet of seed 1022, or that of seed 2022.
test "a series survives 999 seeds in a row that are passed over, twice, but not 1,000" {
  set_time_limit(120s)
  recorded =
    List.filled_by(2000, at => recipe_of(3, 7, u64(22 + at))).filter(recipe => recipe.seed != 1022)
  expect seeds(recipe_of(3, 7, 23), 2, recorded) == [1022, 2022]
  expect seeds(recipe_of(3, 7, 22), 1, recorded[..1000]) fails RanOut { found: 0, wanted: 1, .. }
}

test "seeds that aren't face up count toward the same 1,000 as those that repeat" {
  set_time_limit(120s)
  recorded = List
    .filled_by(1000, at => recipe_of(3, 7, u64(22 + at)))
    .filter(recipe => model.is_face_up(maker.make(recipe).answer))
  expect 300 < recorded.size < 700
  expect seeds_of(choose(face_up(recipe_of(3, 7, 23)), 1, recorded)) == [1022]
  expect choose(face_up(recipe_of(3, 7, 22)), 1, recorded) fails RanOut { found: 0, wanted: 1, .. }
}
