// Why `cover` misses no way to cover the sheet. A target is a division that it has to find.
part of divisions

spec fn is_within(inner: Stamps, outer: Stamps) -> Bool { (inner & ~outer) == 0 }

spec fn are_apart(target: [Stamps]) -> Bool {
  every a in target {
    every b in target { a == b or (a & b) == 0 }
  }
}

spec fn covers(target: [Stamps], stamps: Stamps) -> Bool {
  every stamp in 0..64 {
    if has_bit(stamps, stamp) {
      any piece in target { has_bit(piece, stamp) }
    }
  }
}

// Some of the target's pieces are laid, and the others are among the places and fill what remains.
spec fn can_finish(target: [Stamps], remaining: Stamps, places: [Stamps], laid: [Stamps]) -> Bool {
  are_apart(target)
    and covers(target, remaining)
    and (every piece in laid { target.has(piece) })
    and every piece in target {
      piece != 0
        and if laid.has(piece) {
          (piece & remaining) == 0
        } else {
          places.has(piece) and is_within(piece, remaining)
        }
    }
}

spec fn same_pieces(a: [Stamps], b: [Stamps]) -> Bool {
  (every piece in a { b.has(piece) }) and every piece in b { a.has(piece) }
}

spec fn is_found(target: [Stamps], found: [List<Stamps>]) -> Bool {
  any pieces in found { same_pieces(pieces, target) }
}

// `cover` can go on with this place, and still finish the target.
spec fn can_finish_with(
  place: Stamps,
  target: [Stamps],
  remaining: Stamps,
  places: [Stamps],
  laid: [Stamps],
) -> Bool {
  (place & (u64(1) <<% remaining.trailing_zeros())) != 0
    and is_within(place, remaining)
    and can_finish(target, remaining & ~place, places, laid + [place])
}

proof fn some_place_comes_next(
  target: [Stamps],
  remaining: Stamps,
  places: [Stamps],
  laid: [Stamps],
) {
  require remaining != 0, can_finish(target, remaining, places, laid)
  claim any place in places { can_finish_with(place, target, remaining, places, laid) }

  first = remaining.trailing_zeros()
  if target.first_where(piece => has_bit(piece, first)) is some(place) {
    prove (place & remaining) != 0
    prove covers(target, remaining & ~place)
    prove can_finish_with(place, target, remaining, places, laid)
  }
}
