// Invents puzzles. It grows a shape and fits copies of it together, until it has a sheet that's
// worth solving and that the rules accept.
import random
import ./divisions { Division, Piece }
import ./grid { Cell, Motion, Pose }
import ./puzzles { Puzzle }
import ./tears

pub type PieceCount = Int where 2 <= it <= 4

// Smaller pieces make no ragged sheets worth solving. The search for rivals takes about three times
// as long for each stamp that's added.
pub type PieceSize = Int where 4 <= it <= 16

// The same recipe always makes the same puzzle.
pub data Recipe { piece_count: PieceCount, piece_size: PieceSize, needs_stars: Bool, seed: u64 }

// Each recipe has its own number, which names it in a record and names its pictures. A face-up
// puzzle has the same recipe as its plain twin, so the pictures of either replace the other's.
pub fn Recipe.sheet_number(self) -> Text {
  stars = if @needs_stars { "-stars" } else { "" }
  "{@piece_count}x{@piece_size}{stars}-{@seed}"
}

pub fn Recipe.stamp_count(self) -> Int { @piece_count * @piece_size }

// Each side that a new copy shares with the sheet makes that place this many times as likely.
// Pieces that only just touch are too easy to see.
const snugness = 8.0

pub fn make(recipe: Recipe) -> Puzzle {
  claim result.question.piece_count == recipe.piece_count
  claim result.question.sheet.size == recipe.piece_count * recipe.piece_size
  claim not result.question.is_face_up
  claim if recipe.needs_stars { not result.question.stars.is_empty() }

  var rng = random.new(recipe.seed)
  loop {
    shape = grow_shape(recipe.piece_size, edit rng)
    pieces = fit_copies(shape, recipe.piece_count, edit rng)
    if is_dull(pieces) { continue }

    puzzle = puzzles.from_pieces(pieces, edit rng) catch rejection {
      match rejection {
        :straight_tear | :rivals_remain => continue
        :not_an_equal_division => panic("copies of a grown shape have to divide their sheet")
        :falls_apart => panic("each copy has to be put beside the others")
      }
    }

    if puzzle.rival_count > 0 or not recipe.needs_stars { return puzzle }
  }
}

// Returns the empty cells beside a shape, once for each side that they share with it.
fn border(shape: [Cell]) -> List<Cell> {
  shape.flat_map(cell => cell.neighbors().filter(next => not shape.has(next)))
}

fn grow_shape(size: PieceSize, edit rng: random.Rng) -> Piece {
  claim result.size == size

  var shape: Piece = [Cell { x: 0, y: 0 }]
  while shape.size < size {
    shape.push(rng.choice(border(shape)) else panic("a shape always has a border"))
  }

  shape
}

// Returns pieces that make one sheet, which lies against both axes.
fn fit_copies(shape: [Cell], count: PieceCount, edit rng: random.Rng) -> Division {
  claim result.size == count and every piece in result { piece.size == shape.size }

  var pieces: Division = [shape], sheet = copy shape
  while pieces.size < count {
    places = places_beside(sheet, shape)
    weights = places.map(place => snugness.powi(place.shared_sides))
    chosen = rng.weighted(weights) else panic("a copy always fits somewhere")
    piece = places[chosen].motion.move(shape)
    sheet.extend(piece)
    pieces.push(piece)
  }

  slide = grid.to_corner(sheet, :upright)
  pieces.map(piece => slide.move(piece))
}

data Place { motion: Motion, shared_sides: Int }

// Returns each place where a copy of the shape touches the sheet and doesn't overlap it.
fn places_beside(sheet: [Cell], shape: [Cell]) -> List<Place> {
  var contacts = Map<Motion, Int>()
  for target in border(sheet) {
    for pose in Pose.all {
      for cell in shape { contacts.increment(Motion.between(cell, target, pose)) }
    }
  }

  taken = Set.of(sheet)
  contacts.retain((motion, _) => not shape.any(cell => taken.has(motion.apply(cell))))
  contacts.map((motion, shared_sides) => Place { motion, shared_sides })
}

// Whether a sheet would look wrong or be too easy, although the rules might accept it.
fn is_dull(pieces: [Piece]) -> Bool {
  sheet = pieces.join([])
  pieces.all(piece => grid.slides_onto(:upright, pieces[0], piece))
    or is_rectangle(pieces[0])
    or is_symmetrical(sheet)
    or has_hole(sheet)
    or tears.can_start_straight(pieces)
}

fn is_symmetrical(shape: [Cell]) -> Bool {
  Pose.all.any(pose => pose != :upright and grid.slides_onto(pose, shape, shape))
}

fn is_rectangle(shape: [Cell]) -> Bool {
  box = grid.bounds(shape)
  shape.size == box.width * box.height
}

// A gap that's open only at a corner counts as a hole too.
fn has_hole(shape: [Cell]) -> Bool {
  box = grid.bounds(shape)
  var around = List<Cell>()
  for y in box.top - 1..=box.top + box.height {
    for x in box.left - 1..=box.left + box.width {
      if not shape.has(Cell { x, y }) { around.push(Cell { x, y }) }
    }
  }

  not grid.is_connected(around)
}
