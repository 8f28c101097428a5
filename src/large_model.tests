// A solver for the pieces that are too large for the model. It also grows the first piece in every
// way, but gives up on a part of it once the sheet has no room for enough copies. It calls none of
// the program's code.
import ./grid { Cell }
import ./model

// A cell's new x and y are `xx * x + xy * y + dx` and `yx * x + yy * y + dy`.
data Move { xx: Int, xy: Int, yx: Int, yy: Int, dx: Int, dy: Int }

fn Move.apply(self, cell: Cell) -> Cell {
  Cell { x: @xx * cell.x + @xy * cell.y + @dx, y: @yx * cell.x + @yy * cell.y + @dy }
}

// Returns every move that takes the first stamp to one of the others.
fn all_moves(sheet: [Cell]) -> List<Move> {
  var moves = List<Move>()
  for (a, b) in [(1, 1), (1, -1), (-1, 1), (-1, -1)] {
    for (xx, xy, yx, yy) in [(a, 0, 0, b), (0, a, b, 0)] {
      turn = Move { xx, xy, yx, yy, dx: 0, dy: 0 }
      from = turn.apply(sheet[0])
      for to in sheet[1..] {
        moves.push(Move { ..turn, dx: to.x - from.x, dy: to.y - from.y })
      }
    }
  }

  moves
}

// The piece, or a part of it, and the copies of that which lie on the rest of the sheet.
data Start { piece: List<Cell>, copies: List<Place> }
data Place { move: Move, cells: List<Cell> }

fn Start.with_stamp(self, cell: Cell, sheet: Set<Cell>) -> Start {
  piece = model.ordered(@piece + [cell])
  copies = @copies.filter_map(place => {
    moved = place.move.apply(cell)
    is_free = sheet.has(moved) and not piece.has(moved) and not place.cells.has(cell)
    if is_free { Place { move: place.move, cells: place.cells + [moved] } } else { none }
  })

  Start { piece, copies }
}

// Returns ways to choose this many places that don't overlap. It stops once it has `enough`.
fn packings(places: [List<Cell>], count: Int, enough: Int) -> List<List<List<Cell>>> {
  if count == 0 { return [[]] }

  var found = List<List<List<Cell>>>()
  for at, place in places {
    clear = places[at + 1..].filter(other => not other.any(cell => place.has(cell)))
    for rest in packings(clear, count - 1, enough) { found.push(rest + [place]) }
    if found.size >= enough { break }
  }

  found
}

// Returns the same divisions as the model does. The sheet is in reading order.
pub fn equal_divisions(sheet: [Cell], piece_count: Int) -> Set<List<List<Cell>>> {
  if sheet.size % piece_count != 0 { return Set() }

  on_sheet = Set.of(sheet)
  nothing = Start { piece: [], copies: all_moves(sheet).map(move => Place { move, cells: [] }) }
  var starts: List<Start> = [nothing.with_stamp(sheet[0], on_sheet)]
  for _ in 1..sheet.size / piece_count {
    var larger = List<Start>(), seen = Set<List<Cell>>()
    for start in starts {
      for cell in sheet {
        if start.piece.has(cell) or not start.piece.any(other => model.touches(cell, other)) {
          continue
        }

        if not seen.add(model.ordered(start.piece + [cell])) { continue }

        grown = start.with_stamp(cell, on_sheet)
        places = grown.copies.map(place => place.cells)
        if not packings(places, piece_count - 1, 1).is_empty() { larger.push(grown) }
      }
    }

    starts = larger
  }

  Set.of(starts.flat_map(start => {
    places = start.copies.map(place => model.ordered(place.cells))
    packings(places, piece_count - 1, Int.max_value()).map(others => {
      (others + [start.piece]).sorted_by(piece => (piece[0].y, piece[0].x))
    })
  }))
}
