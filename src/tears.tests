import ./sketch { pieces_of }

expect tears(pieces_of("AB/BB")) == [
  Perforation { side: :left, cell: Cell { x: 1, y: 0 } },
  Perforation { side: :top, cell: Cell { x: 0, y: 1 } },
]

test "a straight tear may run either way, and cross a gap" {
  expect is_one_straight_tear(pieces_of(each("AB/AB", "AAA./.BBB", "A.B/CCC", "AB/A./AC")))
}

test "a bend, or a second line, is more than one straight tear" {
  expect not is_one_straight_tear(pieces_of(each("AAB/ABB", "ABC", "A/B/C", "AB/CD", "AB/A./CC")))
}

test "a straight tear can start a solution by taking off one piece or two" {
  expect can_start_straight(pieces_of(each("AABCC/ABBC.", "CCABB/.CAAB", "AAB/ABB/CCD/CDD")))
  expect not can_start_straight(pieces_of(each("AAB/ABB", "AAB/CBB/CCD/.DD")))
}
