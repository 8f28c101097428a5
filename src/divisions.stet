// Finds every way to divide a sheet into connected pieces of the same shape.
//
// One piece has to hold the sheet's first stamp. The search grows that piece a stamp at a time, in
// every possible way, and follows each copy of it that still fits on the rest of the sheet. When
// the piece is complete, it looks for copies that cover the rest exactly.
part proofs/cover, proofs/growth, proofs/targets

import ./grid { Cell, Motion, Pose }
import ./proofs/counting
import ./proofs/geometry
import ./rules

pub type Piece = List<Cell>
pub type Division = List<Piece>

// A set of stamps, with a bit for each position in the sheet's list.
type Stamps = u64

const max_stamps = 64

// A copy of the growing piece. `motion` is its position in the search's `landings`.
data Image { motion: Size, stamps: Stamps }

type Search {
  piece_count: Int,
  piece_size: Int,
  whole_sheet: Stamps,
  neighbors: List<Stamps>,  // for each stamp
  // for each motion, where each stamp lands, or 0 if it's off the sheet
  landings: List<List<Stamps>>,
}

// Returns each division once. Its pieces, and their stamps, keep the order of the sheet.
pub fn find_all(sheet: [Cell], piece_count: Int) -> List<Division> {
  require 1 <= sheet.size <= max_stamps, piece_count >= 2
  proved require sheet.all_distinct(cell => cell)

  // No division is missed.
  claim every pieces: [Piece] {
    if pieces.size == piece_count and rules.is_equal_division(sheet, pieces) {
      any listed in result { rules.same_division(listed, pieces) }
    }
  }

  proof only_a_multiple_divides(sheet, piece_count)
  if sheet.size % piece_count != 0 { return [] }

  search = Search.new(sheet, piece_count)
  images = List.filled_by(search.landings.size, motion => Image { motion, stamps: 0 })
  var found = List<List<Stamps>>()
  proof first_call_leads_to_all(search, sheet, images)
  search.grow(0, 0, 0, 0, images, edit found)
  all = found.map(pieces => pieces.map(stamps => cells_in(sheet, stamps)))
  proof found_targets_are_listed(sheet, found, all)
  all
}

fn only(stamp: Int) -> Stamps { u64(1) << stamp }

fn cells_in(sheet: [Cell], stamps: Stamps) -> Piece {
  claim stands_for(sheet, stamps, result)

  var cells = List<Cell>()
  for stamp, cell in sheet {
    if (stamps & only(stamp)) != 0 { cells.push(cell) }
  }

  cells
}

fn Search.new(sheet: [Cell], piece_count: Int) -> Search {
  proved require 1 <= sheet.size <= max_stamps, piece_count >= 2, sheet.all_distinct(cell => cell)
  claim result.piece_count == piece_count and result.describes(sheet)

  var at = Map<Cell, Stamps>()
  for stamp, cell in sheet {
    invariant is_index_of(at, sheet[..stamp])

    at[cell] = only(stamp)
  }

  var landings = List<List<Stamps>>()
  for target in 1..sheet.size {
    invariant every earlier in 1..target {
      every pose: Pose { has_landings(landings, sheet, earlier, pose) }
    }

    for pose in Pose.all { landings.push(landings_for(sheet, at, sheet[target], pose)) }
  }

  Search {
    piece_count,
    piece_size: sheet.size / piece_count,
    whole_sheet: u64.max_value() >> (max_stamps - sheet.size),
    neighbors: sheet.map(cell => stamps_beside(at, cell)),
    landings,
  }
}

// Returns where each stamp lands, when the first is moved to the target in this pose.
fn landings_for(sheet: [Cell], at: Map<Cell, Stamps>, target: Cell, pose: Pose) -> List<Stamps> {
  claim if is_index_of(at, sheet) { are_landings(result, sheet, target, pose) }

  motion = Motion.between(sheet[0], target, pose)
  sheet.map(cell => at.get(motion.apply(cell)) else 0)
}

fn stamps_beside(at: Map<Cell, Stamps>, cell: Cell) -> Stamps {
  claim every next, stamp in at {
    if rules.share_a_side(cell, next) { is_within(stamp, result) }
  }

  var beside: Stamps = 0
  for next in cell.neighbors() { beside |= at.get(next) else 0 }
  beside
}

// Adds a stamp to the first piece, and tries every way to finish it. `beside` has the stamps next
// to the piece. `tried` has those that an earlier call has dealt with, which this one leaves out so
// that no piece is grown twice.
fn Search.grow(
  self,
  stamp: Int,
  piece: Stamps,
  beside: Stamps,
  tried: Stamps,
  images: [Image],
  edit found: List<List<Stamps>>,
) {
  spec call = Growth { search: self, stamp, piece, beside, tried, images }
  claim every target: [Stamps] {
    if is_found(target, old found) { is_found(target, found) }
  }

  claim every target: [Stamps], first: Stamps {
    if call.leads_to(target, first) { is_found(target, found) }
  }

  grown = piece | only(stamp)
  fitting = @extend_images(images, stamp, grown)
  proof enough_images_fit(call, fitting)
  if fitting.size < @piece_count - 1 { return }

  if grown.count_ones() == @piece_size {
    // A symmetrical piece reaches the same place by several motions.
    var places = fitting.map(image => image.stamps).sorted()
    places.dedup()
    proof cover_can_finish(call, fitting, places)
    cover(@whole_sheet & ~grown, places, [grown], edit found)
    return
  }

  around = beside | @neighbors[stamp]
  proof unfinished_piece_can_grow(call, around)
  var left_out = tried | grown
  while (around & ~left_out) != 0 {
    // No stamp of the target's first piece is left out until the target has been found.
    invariant every target: [Stamps], first: Stamps {
      if call.leads_to(target, first) {
        is_found(target, found) or is_within(left_out & first, grown)
      }
    }

    next = (around & ~left_out).trailing_zeros()
    proof next_call_leads_on(call, next, around, left_out, fitting)
    @grow(next, grown, around, left_out, fitting, edit found)
    left_out |= only(next)
  }
}

// Adds the new stamp to each image, and keeps those that stay on the sheet and clear of the piece.
fn Search.extend_images(self, images: [Image], stamp: Int, piece: Stamps) -> List<Image> {
  claim @extends(result, images, stamp, piece)

  var fitting = List<Image>()
  fitting.reserve(images.size)
  for image in images {
    landing = @landings[image.motion][stamp]
    stamps = image.stamps | landing
    if landing != 0 and (stamps & piece) == 0 { fitting.push(Image { ..image, stamps }) }
  }

  fitting
}

// Finds each way to cover the remaining stamps exactly, with pieces in these places.
fn cover(remaining: Stamps, places: [Stamps], pieces: [Stamps], edit found: List<List<Stamps>>) {
  claim every target: [Stamps] {
    if is_found(target, old found) or can_finish(target, remaining, places, pieces) {
      is_found(target, found)
    }
  }

  if remaining == 0 {
    found.push(pieces)
    return
  }

  first = only(remaining.trailing_zeros())
  prove every target: [Stamps] {
    if can_finish(target, remaining, places, pieces) {
      any place in places { can_finish_with(place, target, remaining, places, pieces) }
    }
  } by {
    some_place_comes_next(target, remaining, places, pieces)
  }

  for at, place in places {
    invariant every target: [Stamps] {
      if is_found(target, old found) or any i in 0..at {
        can_finish_with(places[i], target, remaining, places, pieces)
      } {
        is_found(target, found)
      }
    }

    if (place & first) != 0 and (place & ~remaining) == 0 {
      cover(remaining & ~place, places, pieces + [place], edit found)
    }
  }
}
