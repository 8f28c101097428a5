// Why each equal division of a sheet, as the rules define one, is a target that the search finds.
part of divisions

spec fn is_index_of(at: Map<Cell, Stamps>, sheet: [Cell]) -> Bool {
  every stamp in 0..sheet.size { at.get(sheet[stamp]) == bit(stamp) }
}

spec fn are_landings(landings: [Stamps], sheet: [Cell], target: Cell, pose: Pose) -> Bool {
  landings.size == sheet.size and every stamp in 0..sheet.size {
    every spot in 0..sheet.size {
      if geometry.takes(pose, sheet[0], target, sheet[stamp], sheet[spot]) {
        landings[stamp] == bit(spot)
      }
    }
  }
}

spec fn has_landings(all: [List<Stamps>], sheet: [Cell], target: Int, pose: Pose) -> Bool {
  0 <= target < sheet.size
    and any landings in all { are_landings(landings, sheet, sheet[target], pose) }
}

spec fn are_neighbors(neighbors: [Stamps], sheet: [Cell]) -> Bool {
  neighbors.size == sheet.size and every stamp in 0..sheet.size {
    every next in 0..sheet.size {
      if rules.share_a_side(sheet[stamp], sheet[next]) { is_within(bit(next), neighbors[stamp]) }
    }
  }
}

spec fn is_sheet(sheet: [Cell]) -> Bool {
  1 <= sheet.size <= max_stamps and sheet.all_distinct(cell => cell)
}

spec fn Search.describes(self, sheet: [Cell]) -> Bool {
  is_sheet(sheet)
    and @piece_count >= 2
    and @piece_size == sheet.size / @piece_count
    and (every stamp in 0..64 { has_bit(@whole_sheet, stamp) == (stamp < sheet.size) })
    and are_neighbors(@neighbors, sheet)
    and every target in 1..sheet.size {
      every pose: Pose { has_landings(@landings, sheet, target, pose) }
    }
}

spec fn stands_for(sheet: [Cell], stamps: Stamps, piece: [Cell]) -> Bool {
  (every cell in piece {
    any stamp in 0..sheet.size { has_bit(stamps, stamp) and sheet[stamp] == cell }
  })
    and every stamp in 0..sheet.size {
      if has_bit(stamps, stamp) { piece.has(sheet[stamp]) }
    }
}

// Returns the set of a piece's stamps, out of the first `count` on the sheet.
spec fn first_stamps_of(sheet: [Cell], piece: [Cell], count: Int) -> Stamps {
  decreases count
  claim every stamp in 0..64 {
    has_bit(result, stamp) == (stamp < count <= sheet.size and piece.has(sheet[stamp]))
  }

  if count <= 0 or count > sheet.size { return 0 }
  first_stamps_of(sheet, piece, count - 1)
    | if piece.has(sheet[count - 1]) { bit(count - 1) } else { 0 }
}

spec fn stamps_of(sheet: [Cell], piece: [Cell]) -> Stamps {
  opaque

  claim every stamp in 0..64 {
    has_bit(result, stamp) == (stamp < sheet.size and piece.has(sheet[stamp]))
  }

  first_stamps_of(sheet, piece, sheet.size)
}

spec fn target_of(sheet: [Cell], pieces: [Piece]) -> List<Stamps> {
  pieces.map(piece => stamps_of(sheet, piece))
}

proof fn bits_count_stamps(sheet: [Cell], piece: [Cell], count: Int) {
  require 0 <= count <= 64
  decreases count
  claim count_ones(stamps_of(sheet, piece), count)
    == sheet[..min(count, sheet.size)].count(cell => piece.has(cell))

  if count > 0 { bits_count_stamps(sheet, piece, count - 1) }
}

proof fn divides_exactly(whole: Int, count: Int, share: Int) {
  require count > 0, share >= 0, whole == count * share
  claim whole % count == 0 and whole / count == share
}

proof fn only_a_multiple_divides(sheet: [Cell], piece_count: Int) {
  require is_sheet(sheet), piece_count > 0
  claim every pieces: [Piece] {
    if pieces.size == piece_count and rules.is_equal_division(sheet, pieces) {
      sheet.size % piece_count == 0
    }
  } by {
    counting.shares_are_equal(sheet, pieces, pieces[0])
  }
}

proof fn piece_has_its_share(sheet: [Cell], pieces: [Piece], piece: [Cell]) {
  require is_sheet(sheet), rules.is_equal_division(sheet, pieces), pieces.has(piece)
  claim stamps_of(sheet, piece).count_ones() == sheet.size / pieces.size
    and stamps_of(sheet, piece) != 0

  counting.shares_are_equal(sheet, pieces, piece)
  divides_exactly(sheet.size, pieces.size, piece.size)
  bits_count_stamps(sheet, piece, 64)
}

proof fn pieces_are_apart(sheet: [Cell], pieces: [Piece], i: Int, j: Int) {
  require rules.uses_every_stamp_once(sheet, pieces), 0 <= j < i < pieces.size
  claim (stamps_of(sheet, pieces[i]) & stamps_of(sheet, pieces[j])) == 0

  prove every stamp in 0..64 {
    not (has_bit(stamps_of(sheet, pieces[i]), stamp)
      and has_bit(stamps_of(sheet, pieces[j]), stamp))
  } by {
    counting.stamp_has_one_piece(sheet, pieces, sheet[stamp])
  }
}

spec fn is_on(sheet: [Cell], piece: [Cell]) -> Bool {
  every cell in piece { sheet.has(cell) }
}

spec fn position(sheet: [Cell], cell: Cell) -> Int {
  claim if sheet.has(cell) { 0 <= result < sheet.size and sheet[result] == cell }

  sheet.find(cell) else -1
}

proof fn part_has_a_neighbor(neighbors: [Stamps], sheet: [Cell], piece: [Cell], some_of: Stamps) {
  spec whole = stamps_of(sheet, piece)

  require is_sheet(sheet),
    are_neighbors(neighbors, sheet),
    is_on(sheet, piece),
    rules.holds_together(piece)
  require some_of != 0, some_of != whole, is_within(some_of, whole)

  claim any stamp in 0..neighbors.size {
    has_bit(some_of, stamp) and (neighbors[stamp] & whole & ~some_of) != 0
  }

  inside = some_of.trailing_zeros()
  outside = (whole & ~some_of).trailing_zeros()
  prove has_bit(some_of, inside) and has_bit(whole, inside)
  prove has_bit(whole, outside) and not has_bit(some_of, outside)
  geometry.parts_touch(piece, cell => has_bit(some_of, position(sheet, cell)))
  prove every a in piece {
    every b in piece {
      if rules.share_a_side(a, b) and not has_bit(some_of, position(sheet, b)) {
        (neighbors[position(sheet, a)] & whole & ~some_of) != 0
      }
    }
  } by {
    prove has_bit(whole, position(sheet, b))
    prove is_within(bit(position(sheet, b)), neighbors[position(sheet, a)])
  }
}

proof fn division_is_a_target(search: Search, sheet: [Cell], pieces: [Piece], first: [Cell]) {
  require search.describes(sheet), rules.is_equal_division(sheet, pieces)
  require pieces.size == search.piece_count, pieces.has(first)

  spec target = target_of(sheet, pieces)
  claim search.is_target(target, stamps_of(sheet, first))

  prove every piece in pieces { stamps_of(sheet, piece) != 0 }

  prove every piece in pieces { is_within(stamps_of(sheet, piece), search.whole_sheet) }
  prove every i in 0..target.size {
    every j in 0..i { (target[i] & target[j]) == 0 }
  } by {
    pieces_are_apart(sheet, pieces, i, j)
  }

  prove target.all_distinct(piece => piece)
  prove are_apart(target)
  prove every stamp in 0..sheet.size {
    any piece in target { has_bit(piece, stamp) }
  } by {
    counting.stamp_has_one_piece(sheet, pieces, sheet[stamp])
  }

  piece_has_its_share(sheet, pieces, first)
  whole = stamps_of(sheet, first)
  prove every some_of: Stamps {
    if some_of != 0 and some_of != whole and is_within(some_of, whole) {
      any stamp in 0..search.neighbors.size {
        has_bit(some_of, stamp) and (search.neighbors[stamp] & whole & ~some_of) != 0
      }
    }
  } by {
    part_has_a_neighbor(search.neighbors, sheet, first, some_of)
  }
}

proof fn motion_carries(
  landings: [Stamps],
  sheet: [Cell],
  to: Cell,
  pose: Pose,
  first: [Cell],
  other: [Cell],
) {
  require is_sheet(sheet), is_on(sheet, first), is_on(sheet, other)
  require are_landings(landings, sheet, to, pose),
    geometry.lays_on(pose, sheet[0], to, first, other)
  claim carries(landings, stamps_of(sheet, first), stamps_of(sheet, other))

  prove every stamp in 0..sheet.size {
    if first.has(sheet[stamp]) {
      landings[stamp] != 0 and is_within(landings[stamp], stamps_of(sheet, other))
    }
  } by {
    if other.first_where(moved => geometry.takes(pose, sheet[0], to, sheet[stamp], moved))
        is some(moved) {
      prove landings[stamp] == bit(position(sheet, moved))
      prove has_bit(stamps_of(sheet, other), position(sheet, moved))
    }
  }

  prove every spot in 0..sheet.size {
    if other.has(sheet[spot]) {
      any stamp in 0..landings.size {
        has_bit(stamps_of(sheet, first), stamp) and has_bit(landings[stamp], spot)
      }
    }
  } by {
    if first.first_where(cell => geometry.takes(pose, sheet[0], to, cell, sheet[spot]))
        is some(cell) {
      prove landings[position(sheet, cell)] == bit(spot)
      prove has_bit(stamps_of(sheet, first), position(sheet, cell))
    }
  }
}

proof fn some_motion_carries(
  search: Search,
  sheet: [Cell],
  shape: [Cell],
  first: [Cell],
  other: [Cell],
) {
  require search.describes(sheet), is_on(sheet, first), is_on(sheet, other)
  require rules.same_shape(shape, first),
    rules.same_shape(shape, other),
    rules.holds_together(first)
  require first.has(sheet[0]), not other.has(sheet[0])

  spec is_carried = any landings in search.landings {
    carries(landings, stamps_of(sheet, first), stamps_of(sheet, other))
  }

  claim is_carried

  geometry.copies_match(shape, first, other, sheet[0])
  prove every to in other {
    every pose: Pose {
      if geometry.lays_on(pose, sheet[0], to, first, other) { is_carried }
    }
  } by {
    prove has_landings(search.landings, sheet, position(sheet, to), pose)
    if search.landings.first_where(landings => are_landings(landings, sheet, to, pose))
        is some(landings) {
      motion_carries(landings, sheet, to, pose, first, other)
    }
  }
}

spec fn first_call(search: Search, images: [Image]) -> Growth {
  Growth { search, stamp: 0, piece: 0, beside: 0, tried: 0, images }
}

spec fn has_every_motion(search: Search, images: [Image]) -> Bool {
  images.size == search.landings.size and every motion in 0..images.size {
    images[motion].motion == motion and images[motion].stamps == 0
  }
}

proof fn first_call_leads_to(
  search: Search,
  sheet: [Cell],
  images: [Image],
  pieces: [Piece],
  first: [Cell],
) {
  require search.describes(sheet),
    has_every_motion(search, images),
    rules.is_equal_division(sheet, pieces)
  require pieces.size == search.piece_count, pieces.has(first), first.has(sheet[0])
  claim first_call(search, images).leads_to(target_of(sheet, pieces), stamps_of(sheet, first))

  division_is_a_target(search, sheet, pieces, first)
  counting.stamp_has_one_piece(sheet, pieces, sheet[0])
  from = stamps_of(sheet, first)
  prove every other in pieces {
    other == first
      or any image in images { search.heads_for(image, 0, from, stamps_of(sheet, other)) }
  } by {
    prove not other.has(sheet[0])
    some_motion_carries(search, sheet, pieces[0], first, other)
    to = stamps_of(sheet, other)
    if search.landings.find_where(landings => carries(landings, from, to)) is some(motion) {
      prove search.heads_for(images[motion], 0, from, to)
    }
  }

  prove search.follows(images, 0, target_of(sheet, pieces), from)
}

proof fn first_call_leads_to_all(search: Search, sheet: [Cell], images: [Image]) {
  require search.describes(sheet), has_every_motion(search, images)
  claim every pieces: [Piece] {
    if pieces.size == search.piece_count and rules.is_equal_division(sheet, pieces) {
      any first: Stamps {
        first_call(search, images).leads_to(target_of(sheet, pieces), first)
      }
    }
  } by {
    start = sheet[0]
    counting.stamp_has_one_piece(sheet, pieces, start)
    if pieces.first_where(piece => piece.has(start)) is some(first) {
      first_call_leads_to(search, sheet, images, pieces, first)
    }
  }
}

spec fn all_stand_for(sheet: [Cell], sets: [Stamps], pieces: [Piece]) -> Bool {
  sets.size == pieces.size and every i in 0..sets.size { stands_for(sheet, sets[i], pieces[i]) }
}

proof fn found_target_is_the_division(
  sheet: [Cell],
  sets: [Stamps],
  listed: [Piece],
  pieces: [Piece],
) {
  require is_sheet(sheet), every piece in pieces { is_on(sheet, piece) }
  require all_stand_for(sheet, sets, listed), same_pieces(sets, target_of(sheet, pieces))
  claim rules.same_division(listed, pieces)

  prove every i in 0..sets.size {
    every piece in pieces {
      if sets[i] == stamps_of(sheet, piece) { rules.same_cells(listed[i], piece) }
    }
  }
}

proof fn found_targets_are_listed(sheet: [Cell], found: [List<Stamps>], all: [Division]) {
  require is_sheet(sheet), found.size == all.size
  require every i in 0..found.size { all_stand_for(sheet, found[i], all[i]) }
  claim every pieces: [Piece] {
    if rules.is_equal_division(sheet, pieces) and is_found(target_of(sheet, pieces), found) {
      any listed in all { rules.same_division(listed, pieces) }
    }
  } by {
    if found.find_where(sets => same_pieces(sets, target_of(sheet, pieces))) is some(i) {
      found_target_is_the_division(sheet, found[i], all[i], pieces)
    }
  }
}
