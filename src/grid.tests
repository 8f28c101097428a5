import ./model
import ./sketch { cells_of }

test "each pose does what its description says" {
  shape = cells_of("#./#./##")
  for (pose, expected) in [
    (Pose.upright, "#./#./##"),
    (Pose.right, "###/#.."),
    (Pose.half, "##/.#/.#"),
    (Pose.left, "..#/###"),
    (Pose.flipped, ".#/.#/##"),
    (Pose.flipped_right, "#../###"),
    (Pose.flipped_half, "##/#./#."),
    (Pose.flipped_left, "###/..#"),
  ] {
    expect in_reading_order(to_corner(shape, pose).move(shape)) == cells_of(expected)
  }
}

test "the motion between two copies is found" (pose: Pose, dx: i8, dy: i8) {
  shape = cells_of(".##/##./.#.")
  motion = Motion { pose, dx, dy }
  moved = motion.move(shape).reversed()
  expect find_pose(shape, moved) == pose and line_up(pose, shape, moved) == motion
}

test "no pose joins different shapes" {
  expect find_pose(cells_of("###/#.."), cells_of("###/.#.")) is none
  expect find_pose(cells_of("###"), cells_of("####")) is none
  expect find_pose(cells_of("####"), cells_of("###")) is none
}

test "a copy is the same shape, however it lies" (pose: Pose, dx: i8, dy: i8) {
  shape = cells_of(".##/##./.#.")
  expect is_same_shape(shape, Motion { pose, dx, dy }.move(shape).reversed())
}

fn shapes_in_3_by_3() -> List<List<Cell>> {
  square = cells_of("###/###/###")
  List.filled_by(511, at => square.filter(cell => (((at + 1) >> (3 * cell.y + cell.x)) & 1) == 1))
}

test "two shapes that fit in 3 by 3 are the same just if the model says so" {
  shapes = shapes_in_3_by_3()
  outlines = shapes.map(shape => model.shape_of(shape))
  for i, one in shapes {
    for j, other in shapes {
      expect is_same_shape(one, other) == (outlines[i] == outlines[j])
    }
  }
}

test "a flipped copy can't be turned to match, unless the shape is its own mirror image" {
  pose = each(Pose.all)
  motion = Motion { pose, dx: 5, dy: -2 }
  (lopsided, mirrored) = (cells_of(each("#./#./##", ".##/##.")), cells_of(each("###/.#.", "#./##")))
  expect turns_onto(lopsided, motion.move(lopsided)) == not pose.description.contains("flipped")
  expect turns_onto(mirrored, motion.move(mirrored))
}

test "a shape that fits in 3 by 3 turns onto another just if the model says so" {
  set_time_limit(120s)
  shapes = shapes_in_3_by_3()
  for one in shapes {
    for other in shapes {
      expect turns_onto(one, other) == model.is_face_up([one, other])
    }
  }
}

test "a shape holds together by sides, and not by corners" {
  expect is_connected(cells_of("#"))
  expect is_connected(cells_of("#.#/#.#/###"))
  expect not is_connected(cells_of("#./.#"))
  expect not is_connected(cells_of("##.##"))
}

expect bounds(cells_of("..../..#./.###")) == Bounds { left: 1, top: 1, width: 3, height: 2 }
