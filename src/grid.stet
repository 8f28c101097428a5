// Squares on a grid, and the shapes that they make. A shape is a list of cells, in any order.
import ./proofs/geometry
import ./rules

// As on a page, y grows downward.
pub data Cell { x: Int, y: Int }

// The eight ways to put a shape down. A flip swaps left and right, and comes before the turn.
//
// Keep the rows in this order. The maker lists a piece's places in it, so another order would
// change the puzzle that each sheet number makes. And a key's caption names the first pose that
// fits, so the face-up ones have to come first, or it could speak of a flip that isn't needed.
pub table Pose  | is_face_up: Bool | description: Str {
  upright       | true             | "moved along"
  right         | true             | "turned right"
  half          | true             | "turned halfway"
  left          | true             | "turned left"
  flipped       | false            | "flipped left to right"
  flipped_right | false            | "flipped left to right, then turned right"
  flipped_half  | false            | "flipped top to bottom"
  flipped_left  | false            | "flipped left to right, then turned left"
}

// Turns or flips a cell around (0, 0).
pub fn Pose.apply(self, cell: Cell) -> Cell {
  Cell { x, y } = cell
  match self {
    :upright => Cell { x, y }
    :right => Cell { x: -y, y: x }
    :half => Cell { x: -x, y: -y }
    :left => Cell { x: y, y: -x }
    :flipped => Cell { x: -x, y }
    :flipped_right => Cell { x: -y, y: -x }
    :flipped_half => Cell { x, y: -y }
    :flipped_left => Cell { x: y, y: x }
  }
}

// A pose, followed by a slide.
pub data Motion { pose: Pose, dx: Int, dy: Int }

// Returns the motion with this pose that takes one cell to the other.
pub fn Motion.between(from: Cell, to: Cell, pose: Pose) -> Motion {
  posed = pose.apply(from)
  Motion { pose, dx: to.x - posed.x, dy: to.y - posed.y }
}

pub fn Motion.apply(self, cell: Cell) -> Cell {
  posed = @pose.apply(cell)
  Cell { x: posed.x + @dx, y: posed.y + @dy }
}

pub fn Motion.move(self, shape: [Cell]) -> List<Cell> {
  claim rules.moves_rigidly(shape, result)
  claim if @pose.is_face_up { rules.moves_face_up(shape, result) }

  shape.map(cell => @apply(cell))
}

// Returns the four cells that share a side with this one.
pub fn Cell.neighbors(self) -> [Cell; 4] {
  [
    Cell { x: @x, y: @y - 1 },
    Cell { x: @x + 1, y: @y },
    Cell { x: @x, y: @y + 1 },
    Cell { x: @x - 1, y: @y },
  ]
}

// The smallest rectangle around a shape.
pub data Bounds { left: Int, top: Int, width: Int, height: Int }

pub fn bounds(shape: [Cell]) -> Bounds {
  require not shape.is_empty()

  var low = shape[0], high = shape[0]
  for cell in shape {
    low = Cell { x: min(low.x, cell.x), y: min(low.y, cell.y) }
    high = Cell { x: max(high.x, cell.x), y: max(high.y, cell.y) }
  }

  Bounds { left: low.x, top: low.y, width: high.x - low.x + 1, height: high.y - low.y + 1 }
}

pub fn in_reading_order(shape: [Cell]) -> List<Cell> {
  claim is_permutation(result, shape) and result.size == shape.size
  claim if shape.all_distinct(cell => cell) { rules.is_in_reading_order(result) }

  shape.sorted_by(cell => (cell.y, cell.x))
}

// Returns the motion with this pose that leaves a shape against both axes.
pub fn to_corner(shape: [Cell], pose: Pose) -> Motion {
  box = bounds(shape.map(cell => pose.apply(cell)))
  Motion { pose, dx: -box.left, dy: -box.top }
}

// Whether one shape, in this pose, can be slid exactly onto the other. Every comparison of shapes
// comes down to this one, and differs only in which poses it tries.
//
// A series compares each sheet with hundreds of others, and is measurably slower unless this and
// `line_up` are inline.
pub inline fn slides_onto(pose: Pose, from: [Cell], to: [Cell]) -> Bool {
  require not from.is_empty(), not to.is_empty()
  claim if result { rules.same_shape(from, to) }
  claim if result and pose.is_face_up { rules.same_without_flipping(from, to) }
  claim if geometry.slides_onto(pose, from, to) { result }

  motion = line_up(pose, from, to)
  if not from.all(cell => to.has(motion.apply(cell))) { return false }

  moved = motion.move(from)
  to.all(cell => moved.has(cell))
}

// Returns the first pose in which one shape slides onto the other, if they're the same shape.
pub fn find_pose(from: [Cell], to: [Cell]) -> Pose? {
  require not from.is_empty(), not to.is_empty()
  claim if result is not none { rules.same_shape(from, to) }
  claim if result is some(pose) and pose.is_face_up { rules.same_without_flipping(from, to) }
  claim if rules.holds_together(from) and rules.same_shape(from, to) { result is not none }

  for at, pose in Pose.all {
    invariant every tried in Pose.all[..at] { not geometry.slides_onto(tried, from, to) }

    if slides_onto(pose, from, to) { return pose }
  }

  proof if rules.holds_together(from) and rules.same_shape(from, to) {
    geometry.copies_match(from, from, to, from[0])
  }

  none
}

// Whether one shape can be turned or flipped to match the other.
pub fn is_same_shape(from: [Cell], to: [Cell]) -> Bool {
  require not from.is_empty(), not to.is_empty()
  claim if result { rules.same_shape(from, to) }
  claim if rules.holds_together(from) and rules.same_shape(from, to) { result }

  find_pose(from, to) is not none
}

// Whether one shape can be laid on the other without flipping it.
pub fn turns_onto(from: [Cell], to: [Cell]) -> Bool {
  require not from.is_empty(), not to.is_empty()
  claim if result { rules.same_without_flipping(from, to) }

  Pose.all.any(pose => pose.is_face_up and slides_onto(pose, from, to))
}

// Returns the only motion with this pose that could lay one shape on the other, which is the one
// that brings their first cells together.
inline fn line_up(pose: Pose, from: [Cell], to: [Cell]) -> Motion {
  Motion.between(first_cell(from, pose), first_cell(to, :upright), pose)
}

// Returns the cell that comes first in reading order when the shape is in this pose.
fn first_cell(shape: [Cell], pose: Pose) -> Cell {
  require not shape.is_empty()

  shape.min_by(cell => (pose.apply(cell).y, pose.apply(cell).x)) else panic("a shape has cells")
}

// Whether each cell can be reached from each other, by steps across a shared side.
pub fn is_connected(shape: [Cell]) -> Bool {
  require not shape.is_empty()
  claim if result { rules.holds_together(shape) }

  var reached: List<Cell> = [shape[0]], next = 0
  while next < reached.size {
    invariant rules.is_built_up(reached) and every cell in reached { shape.has(cell) }

    current = reached[next]
    for neighbor in current.neighbors() {
      if shape.has(neighbor) and not reached.has(neighbor) { reached.push(neighbor) }
    }

    next += 1
  }

  shape.all(cell => reached.has(cell))
}
