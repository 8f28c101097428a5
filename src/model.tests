// A slow and obvious reading of the spec, for the tests to compare with. It calls none of the
// program's code.
import ./grid { Cell }

pub fn touches(a: Cell, b: Cell) -> Bool { (a.x - b.x).abs() + (a.y - b.y).abs() == 1 }

pub fn ordered(cells: [Cell]) -> List<Cell> { cells.sorted_by(cell => (cell.y, cell.x)) }

// Returns a value that two shapes share just if one can be slid onto the other.
fn outline(points: [(Int, Int)]) -> List<(Int, Int)> {
  (first_x, first_y) = points.min() else panic("the shape is empty")
  points.map(((x, y)) => (x - first_x, y - first_y)).sorted()
}

pub fn is_slid_copy(a: [Cell], b: [Cell]) -> Bool {
  outline(a.map(cell => (cell.x, cell.y))) == outline(b.map(cell => (cell.x, cell.y)))
}

// Returns a shape's outline in each of the eight ways that it can lie.
fn views_of(cells: [Cell]) -> List<List<(Int, Int)>> {
  var points = cells.map(cell => (cell.x, cell.y)), views = List<List<(Int, Int)>>()
  for _ in 0..2 {
    points = points.map(((x, y)) => (y, x))
    for _ in 0..4 {
      points = points.map(((x, y)) => (y, -x))
      views.push(outline(points))
    }
  }

  views
}

// Returns a value that two shapes share just if one can be turned or flipped to match the other.
pub fn shape_of(cells: [Cell]) -> List<(Int, Int)> { views_of(cells).sorted()[0] }

// Whether every piece can be slid onto the first, after some number of quarter turns.
pub fn is_face_up(pieces: [List<Cell>]) -> Bool {
  pieces.all(piece => {
    var turned = copy piece
    for _ in 0..4 {
      if is_slid_copy(turned, pieces[0]) { return true }
      turned = turned.map(cell => Cell { x: cell.y, y: -cell.x })
    }

    false
  })
}

// Returns every connected piece of this size that has the first of the cells.
fn first_pieces(cells: [Cell], size: Int) -> List<List<Cell>> {
  var pieces: List<List<Cell>> = [[cells[0]]]
  for _ in 1..size {
    var larger = Set<List<Cell>>()
    for piece in pieces {
      for cell in cells {
        if not piece.has(cell) and piece.any(other => touches(cell, other)) {
          larger.add(ordered(piece + [cell]))
        }
      }
    }

    pieces = larger.keys()
  }

  pieces
}

// Returns every division into connected pieces of one shape. The sheet is in reading order.
pub fn equal_divisions(sheet: [Cell], piece_count: Int) -> Set<List<List<Cell>>> {
  var started: List<List<List<Cell>>> = [[]]
  if sheet.size % piece_count != 0 { return Set() }

  for _ in 0..piece_count {
    var longer = List<List<List<Cell>>>()
    for pieces in started {
      rest = sheet.filter(cell => not pieces.any(piece => piece.has(cell)))
      for piece in first_pieces(rest, sheet.size / piece_count) {
        if pieces.is_empty() or shape_of(piece) == shape_of(pieces[0]) {
          longer.push(pieces + [piece])
        }
      }
    }

    started = longer
  }

  Set.of(started)
}

// Returns the divisions that give each piece one star, or all of them if there are no stars.
pub fn with_one_star_each(all: [List<List<Cell>>], stars: [Cell]) -> List<List<List<Cell>>> {
  all.filter(pieces => stars.size == 0 or pieces.all(piece => piece.count(c => stars.has(c)) == 1))
}

// Whether a puzzle with this answer can forbid flips. `all` has every equal division of its sheet.
// It has stars if there's more than one, and they mustn't become needless.
pub fn can_be_face_up(answer: [List<Cell>], all: [List<List<Cell>>]) -> Bool {
  is_face_up(answer) and (all.size == 1 or all.count(pieces => is_face_up(pieces)) > 1)
}

// Whether some line has every pair of touching stamps from different pieces lying across it.
pub fn is_straight(pieces: [List<Cell>]) -> Bool {
  var midpoints = List<Cell>()  // These are doubled, so one between two columns has an odd x.
  for i, piece in pieces {
    for a in piece {
      for b in pieces[..i].join([]) {
        if touches(a, b) { midpoints.push(Cell { x: a.x + b.x, y: a.y + b.y }) }
      }
    }
  }

  midpoints.all(point => point.x % 2 != 0 and point.x == midpoints[0].x)
    or midpoints.all(point => point.y % 2 != 0 and point.y == midpoints[0].y)
}

// Whether one straight tear parts some of the pieces from all of the others.
fn has_straight_start(pieces: [List<Cell>]) -> Bool {
  var splits: List<(List<Cell>, List<Cell>)> = [([], [])]
  for piece in pieces {
    splits = splits.flat_map(((one, other)) => [(one + piece, other), (one, other + piece)])
  }

  splits.any(((one, other)) => one.size > 0 and other.size > 0 and is_straight([one, other]))
}

// This is Euler's formula: for a sheet in one part, corners - sides + stamps is 1 - holes.
fn has_hole(sheet: [Cell]) -> Bool {
  var corners = Set<(Int, Int)>(), sides = Set<(Int, Int)>()
  for Cell { x, y } in sheet {
    corners.extend([(x, y), (x + 1, y), (x, y + 1), (x + 1, y + 1)])
    sides.extend([(2 * x - 1, 2 * y), (2 * x + 1, 2 * y), (2 * x, 2 * y - 1), (2 * x, 2 * y + 1)])
  }

  corners.size - sides.size + sheet.size != 1
}

pub type Flaw = hole | symmetry | rectangle | no_turn | straight_start

// Returns each thing that makes a sheet of these pieces unfit to print.
pub fn flaws(pieces: [List<Cell>]) -> List<Flaw> {
  sheet = pieces.join([])
  Flaw.all.filter(flaw => match flaw {
    :hole => has_hole(sheet)
    :symmetry => Set.of(views_of(sheet)).size < 8
    :rectangle =>
      pieces.any(piece => piece.all(a => piece.all(b => piece.has(Cell { x: a.x, y: b.y }))))
    :no_turn => pieces.all(piece => is_slid_copy(piece, pieces[0]))
    :straight_start => has_straight_start(pieces)
  })
}

// Whether a series may have this puzzle next. Each puzzle is given by its pieces.
pub fn can_follow(earlier: [List<List<Cell>>], pieces: [List<Cell>]) -> Bool {
  sheet = pieces.join([])
  shape = shape_of(sheet)
  if earlier.any(other => shape_of(other.join([])) == shape) { return false }
  if earlier.last() is some(previous) and shape_of(previous[1]) == shape_of(pieces[1]) {
    return false
  }

  columns = Set.of(sheet.map(cell => cell.x)).size
  rows = Set.of(sheet.map(cell => cell.y)).size
  columns * rows != sheet.size + 1 and columns * rows != sheet.size + 2
}
