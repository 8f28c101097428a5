// Why `grow` misses no first piece. `first` is the target's piece that has the sheet's first stamp.
part of divisions

spec fn bit(stamp: Int) -> Stamps {
  if 0 <= stamp < 64 { u64(1) <<% stamp } else { 0 }
}

// Every part of the piece, short of the whole, has a neighbor in the rest of it.
spec fn is_joined(neighbors: [Stamps], piece: Stamps) -> Bool {
  every some_of: Stamps {
    if some_of != 0 and some_of != piece and is_within(some_of, piece) {
      any stamp in 0..neighbors.size {
        has_bit(some_of, stamp) and (neighbors[stamp] & piece & ~some_of) != 0
      }
    }
  }
}

// A motion with these landings lays one piece exactly on the other.
spec fn carries(landings: [Stamps], from: Stamps, to: Stamps) -> Bool {
  (every stamp in 0..landings.size {
    if has_bit(from, stamp) { landings[stamp] != 0 and is_within(landings[stamp], to) }
  })
    and every spot in 0..64 {
      if has_bit(to, spot) {
        any stamp in 0..landings.size { has_bit(from, stamp) and has_bit(landings[stamp], spot) }
      }
    }
}

// `set` has all that the table lists for the piece's stamps.
spec fn gathers(set: Stamps, table: [Stamps], piece: Stamps) -> Bool {
  every stamp in 0..table.size {
    if has_bit(piece, stamp) { is_within(table[stamp], set) }
  }
}

spec fn Search.is_target(self, target: [Stamps], first: Stamps) -> Bool {
  target.size == @piece_count
    and target.all_distinct(piece => piece)
    and are_apart(target)
    and covers(target, @whole_sheet)
    and (every piece in target { piece != 0 and is_within(piece, @whole_sheet) })
    and target.has(first)
    and first.count_ones() == @piece_size
    and is_joined(@neighbors, first)
}

// As the piece grows into `first`, this image of it grows into `other`.
spec fn Search.heads_for(self, image: Image, piece: Stamps, first: Stamps, other: Stamps) -> Bool {
  image.motion < @landings.size
    and carries(@landings[image.motion], first, other)
    and is_within(image.stamps, other)
    and gathers(image.stamps, @landings[image.motion], piece)
}

spec fn Search.follows(
  self,
  images: [Image],
  piece: Stamps,
  target: [Stamps],
  first: Stamps,
) -> Bool {
  every other in target {
    other == first or any image in images { @heads_for(image, piece, first, other) }
  }
}

// The arguments of a call of `grow`.
spec data Growth {
  search: Search,
  stamp: Int,
  piece: Stamps,
  beside: Stamps,
  tried: Stamps,
  images: List<Image>,
}

spec fn Growth.grown(self) -> Stamps { @piece | bit(@stamp) }

// The call has to find this target.
spec fn Growth.leads_to(self, target: [Stamps], first: Stamps) -> Bool {
  @search.is_target(target, first)
    and has_bit(first, @stamp)
    and is_within(@piece, first)
    and is_within(@tried & first, @grown())
    and gathers(@beside, @search.neighbors, @piece)
    and @search.follows(@images, @piece, target, first)
}

// `fitting` has each image that still fits when the stamp is added, which makes the piece `grown`.
spec fn Search.extends(self, fitting: [Image], images: [Image], stamp: Int, grown: Stamps) -> Bool {
  every image in images {
    image.motion < @landings.size and 0 <= stamp < @landings[image.motion].size and {
      landing = @landings[image.motion][stamp]
      if landing != 0 and ((image.stamps | landing) & grown) == 0 {
        fitting.has(Image { ..image, stamps: image.stamps | landing })
      }
    }
  }
}

proof fn image_keeps_up(
  search: Search,
  image: Image,
  stamp: Int,
  piece: Stamps,
  first: Stamps,
  other: Stamps,
) {
  require search.heads_for(image, piece, first, other), has_bit(first, stamp)
  require stamp < search.landings[image.motion].size

  spec landing = search.landings[image.motion][stamp]
  claim landing != 0 and is_within(image.stamps | landing, other)
  claim search.heads_for(
    Image { ..image, stamps: image.stamps | landing },
    piece | bit(stamp),
    first,
    other,
  )
}

proof fn images_keep_up(
  search: Search,
  target: [Stamps],
  first: Stamps,
  stamp: Int,
  piece: Stamps,
  images: [Image],
  fitting: [Image],
) {
  require are_apart(target), target.has(first), has_bit(first, stamp), is_within(piece, first)
  require search.follows(images, piece, target, first)
  require search.extends(fitting, images, stamp, piece | bit(stamp))
  claim every other in target {
    other == first or any image in fitting {
      image.stamps != 0 and search.heads_for(image, piece | bit(stamp), first, other)
    }
  } by {
    if images.first_where(image => search.heads_for(image, piece, first, other)) is some(image) {
      image_keeps_up(search, image, stamp, piece, first, other)
      extended = Image { ..image, stamps: image.stamps | search.landings[image.motion][stamp] }
      prove (other & first) == 0
      prove (extended.stamps & (piece | bit(stamp))) == 0
      prove fitting.has(extended)
    }
  }
}

spec fn is_inside(image: Image, piece: Stamps) -> Bool {
  image.stamps != 0 and is_within(image.stamps, piece)
}

spec fn image_inside(images: [Image], piece: Stamps) -> Int {
  images.find_where(image => is_inside(image, piece)) else images.size
}

// The pieces are apart, so each needs an image of its own.
proof fn there_are_enough_images(target: [Stamps], first: Stamps, images: [Image]) {
  require are_apart(target), target.all_distinct(piece => piece)
  require every other in target {
    other == first or any image in images { is_inside(image, other) }
  }

  claim images.size >= target.size - 1

  pigeonhole_in_range(target, piece => image_inside(images, piece), 0, images.size + 1)
}

proof fn enough_images_fit(call: Growth, fitting: [Image]) {
  require call.search.extends(fitting, call.images, call.stamp, call.grown())
  claim every target: [Stamps], first: Stamps {
    if call.leads_to(target, first) {
      call.search.follows(fitting, call.grown(), target, first)
        and fitting.size >= call.search.piece_count - 1
    }
  } by {
    images_keep_up(call.search, target, first, call.stamp, call.piece, call.images, fitting)
    there_are_enough_images(target, first, fitting)
  }
}

proof fn fewer_bits(inner: Stamps, outer: Stamps, n: Int) {
  require is_within(inner, outer), 0 <= n <= 64
  decreases n
  claim count_ones(inner, n) <= count_ones(outer, n)
  claim if count_ones(inner, n) == count_ones(outer, n) {
    every stamp in 0..n { has_bit(inner, stamp) == has_bit(outer, stamp) }
  }

  if n > 0 { fewer_bits(inner, outer, n - 1) }
}

proof fn as_large_is_the_whole(inner: Stamps, outer: Stamps) {
  require is_within(inner, outer), inner.count_ones() == outer.count_ones()
  claim inner == outer

  fewer_bits(inner, outer, 64)
}

proof fn finished_image_is_the_piece(search: Search, image: Image, first: Stamps, other: Stamps) {
  require search.heads_for(image, first, first, other)
  claim image.stamps == other
}

proof fn first_piece_is_laid(target: [Stamps], first: Stamps, sheet: Stamps, places: [Stamps]) {
  require are_apart(target), covers(target, sheet), target.has(first)
  require every piece in target { piece != 0 and is_within(piece, sheet) }
  require every other in target { other == first or places.has(other) }
  claim can_finish(target, sheet & ~first, places, [first])
}

proof fn cover_can_finish(call: Growth, fitting: [Image], places: [Stamps]) {
  spec search = call.search

  require search.extends(fitting, call.images, call.stamp, call.grown())
  require call.grown().count_ones() == search.piece_size
  require every image in fitting { places.has(image.stamps) }

  claim every target: [Stamps], first: Stamps {
    if call.leads_to(target, first) {
      can_finish(target, search.whole_sheet & ~call.grown(), places, [call.grown()])
    }
  } by {
    enough_images_fit(call, fitting)
    prove is_within(call.grown(), first)
    as_large_is_the_whole(call.grown(), first)
    prove every other in target { other == first or places.has(other) } by {
      if fitting.first_where(image => search.heads_for(image, first, first, other)) is some(image) {
        finished_image_is_the_piece(search, image, first, other)
      }
    }

    first_piece_is_laid(target, first, search.whole_sheet, places)
  }
}

spec fn Growth.has_border(self, around: Stamps) -> Bool {
  0 <= @stamp < min(@search.neighbors.size, 64) and around == @beside | @search.neighbors[@stamp]
}

proof fn border_is_gathered(call: Growth, around: Stamps) {
  require call.has_border(around)
  claim if gathers(call.beside, call.search.neighbors, call.piece) {
    gathers(around, call.search.neighbors, call.grown())
  }
}

proof fn unfinished_piece_can_grow(call: Growth, around: Stamps) {
  require call.has_border(around), call.grown().count_ones() != call.search.piece_size
  claim every target: [Stamps], first: Stamps {
    if call.leads_to(target, first) { (around & first & ~call.grown()) != 0 }
  } by {
    border_is_gathered(call, around)
    prove call.grown() != 0 and call.grown() != first and is_within(call.grown(), first)
  }
}

proof fn next_call_leads_on(
  call: Growth,
  next: Int,
  around: Stamps,
  left_out: Stamps,
  fitting: [Image],
) {
  spec next_call = Growth {
    ..call,
    stamp: next,
    piece: call.grown(),
    beside: around,
    tried: left_out,
    images: fitting,
  }

  require call.has_border(around)
  require call.search.extends(fitting, call.images, call.stamp, call.grown())

  claim every target: [Stamps], first: Stamps {
    if call.leads_to(target, first)
        and has_bit(first, next)
        and is_within(left_out & first, call.grown()) {
      next_call.leads_to(target, first)
    }
  } by {
    enough_images_fit(call, fitting)
    border_is_gathered(call, around)
    prove is_within(call.grown(), first)
    prove is_within(left_out & first, next_call.grown())
  }
}
