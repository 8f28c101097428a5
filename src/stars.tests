import ./sketch { cells_of, pieces_of }

test "a division is allowed only with one star in each piece" {
  pieces = pieces_of("AAB/ABB")
  expect allow([], pieces)
  expect allow(cells_of("*.*"), pieces)
  expect not allow(cells_of(each("**.", "*..", "***")), pieces)
}

test "the stars keep the answer and remove its rival" (seed: u64) {
  var rng = random.new(seed)
  stars = choose(pieces_of("AB/AB"), [pieces_of("AA/BB")], edit rng)
  expect stars == cells_of("**/..") or stars == cells_of("../**")
}

test "stars can remove several rivals at once" (seed: u64) {
  var rng = random.new(seed)
  rivals = [pieces_of("AAAB/ABBB"), pieces_of("ABBB/AAAB"), pieces_of("AAAA/BBBB")]
  stars = choose(pieces_of("AABB/AABB"), rivals, edit rng)
  expect stars == cells_of(".**./....") or stars == cells_of("..../.**.")
}

test "there are no stars if each placing leaves some rival" {
  var rng = random.new(1)
  expect choose(pieces_of("AB/AB"), [pieces_of("AA/BB"), pieces_of("AB/BA")], edit rng) is none
}

test "the stars don't always mark the first stamps of the pieces" {
  placings = List.filled_by(20, seed => {
    var rng = random.new(u64(seed))
    choose(pieces_of("AB/AB"), [pieces_of("AA/BB")], edit rng) else panic("there are two placings")
  })

  expect Set.of(placings) == Set.of([cells_of("**/.."), cells_of("../**")])
}
