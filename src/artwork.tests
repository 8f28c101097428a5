// The tests of the pages take each stamp to fill one square of the grid.
test "a stamp's outline goes around its square, and never leaves it" {
  var x = 0, y = 0, xs = List<Int>(), ys = List<Int>()
  for step in perforated_edge().trim_suffix("z").split_in(ascii_set("Mla")).list()[1..] {
    [.., across, down] =
      step.words().map(word => word.to_int() else panic("not a number")) else panic("not a step")
    x += across
    y += down
    xs.push(x)
    ys.push(y)
  }

  expect (x, y) == (xs[0], ys[0])
  expect xs.min() == 0 and xs.max() == side and ys.min() == 0 and ys.max() == side
}
