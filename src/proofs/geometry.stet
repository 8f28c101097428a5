// The rules call two pieces the same shape if a move that keeps all distances lays one on the
// other. For a piece that holds together, such a move is always one of the eight poses and a slide.
import ../grid { Cell, Pose }
import ../rules { is_built_up, moves_rigidly, share_a_side, squared_distance }

// The motion with this pose that takes `from` to `to` also takes `cell` to `moved`.
pub spec fn takes(pose: Pose, from: Cell, to: Cell, cell: Cell, moved: Cell) -> Bool {
  x = cell.x - from.x
  y = cell.y - from.y
  (moved.x - to.x, moved.y - to.y) == match pose {
    :upright => (x, y)
    :right => (-y, x)
    :half => (-x, -y)
    :left => (y, -x)
    :flipped => (-x, y)
    :flipped_right => (-y, -x)
    :flipped_half => (x, -y)
    :flipped_left => (y, x)
  }
}

// The motion that takes the cell at `anchor` to its new place takes all the others to theirs.
pub spec fn takes_all(pose: Pose, from: [Cell], to: [Cell], anchor: Int) -> Bool {
  0 <= anchor < from.size == to.size
    and every i in 0..from.size { takes(pose, from[anchor], to[anchor], from[i], to[i]) }
}

// Where a cell is, for someone who stands on `origin` and faces its neighbor `ahead`.
spec fn forward(origin: Cell, ahead: Cell, cell: Cell) -> Int {
  if ahead.x > origin.x {
    cell.x - origin.x
  } else if ahead.x < origin.x {
    origin.x - cell.x
  } else if ahead.y > origin.y {
    cell.y - origin.y
  } else {
    origin.y - cell.y
  }
}

spec fn sideways(origin: Cell, ahead: Cell, cell: Cell) -> Int {
  if ahead.x > origin.x {
    cell.y - origin.y
  } else if ahead.x < origin.x {
    origin.y - cell.y
  } else if ahead.y > origin.y {
    origin.x - cell.x
  } else {
    cell.x - origin.x
  }
}

spec fn square(n: Int) -> Int { n * n }

proof fn distance_from_any_side(origin: Cell, ahead: Cell, a: Cell, b: Cell) {
  claim squared_distance(a, b)
    == square(forward(origin, ahead, a) - forward(origin, ahead, b))
      + square(sideways(origin, ahead, a) - sideways(origin, ahead, b))
}

proof fn neighbors_are_one_apart(a: Cell, b: Cell) {
  claim share_a_side(a, b) == (squared_distance(a, b) == 1)
}

// Its distances from (0, 0) and (1, 0) fix a point, except for the side that it's on.
proof fn two_distances_fix_a_point(x: Int, y: Int, u: Int, v: Int) {
  require square(x) + square(y) == square(u) + square(v)
  require square(x - 1) + square(y) == square(u - 1) + square(v)
  claim x == u and (y == v or y == -v)
}

proof fn points_change_sides_together(y: Int, other: Int) {
  require square(y - other) == square(y + other)
  claim y == 0 or other == 0
}

// Two neighbors in a list, which a move is measured from.
spec data Baseline { origin: Int, ahead: Int }

spec fn Baseline.is_in(self, cells: [Cell]) -> Bool {
  0 <= @origin < cells.size
    and 0 <= @ahead < cells.size
    and share_a_side(cells[@origin], cells[@ahead])
}

spec fn Baseline.keeps(self, from: [Cell], to: [Cell], i: Int, is_mirrored: Bool) -> Bool {
  @is_in(from)
    and @is_in(to)
    and 0 <= i < from.size == to.size
    and forward(from[@origin], from[@ahead], from[i]) == forward(to[@origin], to[@ahead], to[i])
    and sideways(from[@origin], from[@ahead], from[i])
      == if is_mirrored {
        -sideways(to[@origin], to[@ahead], to[i])
      } else {
        sideways(to[@origin], to[@ahead], to[i])
      }
}

proof fn cell_is_kept_or_mirrored(from: [Cell], to: [Cell], line: Baseline, i: Int) {
  require moves_rigidly(from, to), line.is_in(from), line.is_in(to), 0 <= i < from.size
  claim line.keeps(from, to, i, false) or line.keeps(from, to, i, true)

  (a, b, c) = (from[line.origin], from[line.ahead], from[i])
  (p, q, r) = (to[line.origin], to[line.ahead], to[i])

  // The move keeps every distance, and these are the two that matter.
  prove squared_distance(c, a) == squared_distance(r, p)
    and squared_distance(c, b) == squared_distance(r, q)
  distance_from_any_side(a, b, c, a)

  // The cell's distances from both ends of the baseline are what fix it.
  distance_from_any_side(a, b, c, b)
  distance_from_any_side(p, q, r, p)
  distance_from_any_side(p, q, r, q)
  two_distances_fix_a_point(
    forward(a, b, c),
    sideways(a, b, c),
    forward(p, q, r),
    sideways(p, q, r),
  )
}

proof fn cells_are_mirrored_together(from: [Cell], to: [Cell], line: Baseline, i: Int, j: Int) {
  require moves_rigidly(from, to), line.keeps(from, to, i, true), line.keeps(from, to, j, false)
  claim line.keeps(from, to, i, false) or line.keeps(from, to, j, true)

  (a, b) = (from[line.origin], from[line.ahead])
  distance_from_any_side(a, b, from[i], from[j])
  distance_from_any_side(to[line.origin], to[line.ahead], to[i], to[j])
  points_change_sides_together(sideways(a, b, from[i]), sideways(a, b, from[j]))
}

// Returns the pose that makes one step into another, with a flip or without.
spec fn pose_between(a: Cell, b: Cell, p: Cell, q: Cell, is_mirrored: Bool) -> Pose {
  if is_mirrored {
    if takes(:flipped, a, p, b, q) {
      :flipped
    } else if takes(:flipped_right, a, p, b, q) {
      :flipped_right
    } else if takes(:flipped_half, a, p, b, q) {
      :flipped_half
    } else {
      :flipped_left
    }
  } else {
    if takes(:upright, a, p, b, q) {
      :upright
    } else if takes(:right, a, p, b, q) {
      :right
    } else if takes(:half, a, p, b, q) {
      :half
    } else {
      :left
    }
  }
}

proof fn kept_cells_follow_a_pose(
  from: [Cell],
  to: [Cell],
  line: Baseline,
  is_mirrored: Bool,
  anchor: Int,
) {
  require 0 <= anchor < from.size, line.is_in(from), line.is_in(to)
  require every i in 0..from.size { line.keeps(from, to, i, is_mirrored) }
  claim any pose: Pose { takes_all(pose, from, to, anchor) }

  pose =
    pose_between(from[line.origin], from[line.ahead], to[line.origin], to[line.ahead], is_mirrored)
  prove every i in 0..from.size {
    takes(pose, from[line.origin], to[line.origin], from[i], to[i])
  }
}

// Without two neighbors, a move could turn the cells by another angle, as from (5, 0) to (3, 4).
pub proof fn rigid_move_is_a_pose(from: [Cell], to: [Cell], anchor: Int, origin: Int, ahead: Int) {
  require moves_rigidly(from, to), 0 <= anchor < from.size
  require 0 <= origin < from.size, 0 <= ahead < from.size, share_a_side(from[origin], from[ahead])
  claim any pose: Pose { takes_all(pose, from, to, anchor) }

  line = Baseline { origin, ahead }

  // Being neighbors is a matter of distance, which the move keeps.
  neighbors_are_one_apart(from[origin], from[ahead])

  // So the two are still neighbors after the move.
  neighbors_are_one_apart(to[origin], to[ahead])
  prove every i in 0..from.size {
    line.keeps(from, to, i, false) or line.keeps(from, to, i, true)
  } by {
    cell_is_kept_or_mirrored(from, to, line, i)
  }

  if range_list(0, from.size).first_where(i => not line.keeps(from, to, i, false)) is some(i) {
    prove every j in 0..from.size { line.keeps(from, to, j, true) } by {
      cells_are_mirrored_together(from, to, line, i, j)
    }

    kept_cells_follow_a_pose(from, to, line, true, anchor)
  } else {
    kept_cells_follow_a_pose(from, to, line, false, anchor)
  }
}

// The motion lays one piece exactly on the other.
pub spec fn lays_on(pose: Pose, from: Cell, to: Cell, piece: [Cell], other: [Cell]) -> Bool {
  (every cell in piece {
    any moved in other { takes(pose, from, to, cell, moved) }
  })
    and every moved in other {
      any cell in piece { takes(pose, from, to, cell, moved) }
    }
}

pub spec fn slides_onto(pose: Pose, piece: [Cell], other: [Cell]) -> Bool {
  any from: Cell, to: Cell { lays_on(pose, from, to, piece, other) }
}

proof fn order_stays_on_one_side(order: [Cell], is_in: fn(Cell) -> Bool) {
  require is_built_up(order)
  require every a in order {
    every b in order {
      if share_a_side(a, b) { is_in(a) == is_in(b) }
    }
  }

  claim every i in 0..order.size { is_in(order[i]) == is_in(order[0]) }
}

// However a piece is split in two, the parts touch.
pub proof fn parts_touch(piece: [Cell], is_in: fn(Cell) -> Bool) {
  require rules.holds_together(piece)
  require any a in piece { is_in(a) }, any b in piece { not is_in(b) }
  claim any a in piece {
    any b in piece { share_a_side(a, b) and is_in(a) and not is_in(b) }
  }

  if not any a in piece {
    any b in piece { share_a_side(a, b) and is_in(a) and not is_in(b) }
  } {
    prove every order: [Cell] { not (rules.same_cells(order, piece) and is_built_up(order)) } by {
      order_stays_on_one_side(order, is_in)
    }
  }
}

proof fn moved_piece_is_laid(from: [Cell], to: [Cell], piece: [Cell], other: [Cell], anchor: Int) {
  require moves_rigidly(from, to), rules.same_cells(from, piece), rules.same_cells(to, other)
  require rules.holds_together(piece), 0 <= anchor < from.size
  claim any pose: Pose { lays_on(pose, from[anchor], to[anchor], piece, other) }

  origin = from[anchor]
  if any cell in piece { cell != origin } {
    parts_touch(piece, cell => cell == origin)
    if from.find_where(cell => share_a_side(origin, cell)) is some(ahead) {
      rigid_move_is_a_pose(from, to, anchor, anchor, ahead)
    }
  } else {
    prove every i in 0..from.size { to[i] == to[anchor] } by {
      only_itself_is_at_no_distance(to[i], to[anchor])
    }

    prove takes_all(:upright, from, to, anchor)
  }

  prove every pose: Pose {
    if takes_all(pose, from, to, anchor) { lays_on(pose, from[anchor], to[anchor], piece, other) }
  }
}

pub proof fn only_itself_is_at_no_distance(a: Cell, b: Cell) {
  claim (squared_distance(a, b) == 0) == (a == b)
}

// Two copies of a shape match by a motion, which can be named by where it takes any one cell.
pub proof fn copies_match(shape: [Cell], piece: [Cell], other: [Cell], cell: Cell) {
  require rules.same_shape(shape, piece), rules.same_shape(shape, other)
  require rules.holds_together(piece), piece.has(cell)

  spec do_match = any moved in other {
    any pose: Pose { lays_on(pose, cell, moved, piece, other) }
  }

  claim do_match

  prove every from: [Cell], to: [Cell] {
    if moves_rigidly(shape, from)
        and rules.same_cells(from, piece)
        and moves_rigidly(shape, to)
        and rules.same_cells(to, other) {
      do_match
    }
  } by {
    if from.find(cell) is some(anchor) { moved_piece_is_laid(from, to, piece, other, anchor) }
  }
}
