import ./large_model
import ./model
import ./sketch { cells_of, pieces_of }

fn rectangle(width: Int, height: Int) -> List<Cell> {
  List.filled_by(width * height, at => Cell { x: at % width, y: at / width })
}

test "each of a sheet's divisions is listed" {
  first = "AA../ABBC/DBCC/DD.."
  second = "AA../ABCC/DBBC/DD.."
  expect Set.of(find_all(cells_of(first), 4)) == Set.of([pieces_of(first), pieces_of(second)])
}

// A square of side 2, 4 or 6 can be halved in 1, 6 or 255 ways. The straight cut can be turned
// into 2 divisions, and each of the others can be turned or flipped into 4.
test "squares have the known numbers of halvings" {
  expect find_all(rectangle(2, 2), 2).size == 2
  expect find_all(rectangle(4, 4), 2).size == 22
  expect find_all(rectangle(6, 6), 2).size == 1018
}

test "a sheet that can't be shared out has no division" {
  expect find_all(rectangle(5, 1), 2).is_empty()
  expect find_all(cells_of("###/.#."), 2).is_empty()
}

test "a sheet may have 64 stamps" { expect find_all(rectangle(64, 1), 4).size == 1 }

fn expect_same_as_model(sheet: [Cell], piece_count: Int) {
  found = find_all(sheet, piece_count)
  expect Set.of(found) == model.equal_divisions(sheet, piece_count)
  expect Set.of(found).size == found.size
  expect large_model.equal_divisions(sheet, piece_count) == Set.of(found)
}

test "every sheet that fits in 4 by 3 agrees with the model" {
  for stamps in 1..(1 << 12) {
    for piece_count in 2..=4 {
      expect_same_as_model(cells_in(rectangle(4, 3), u64(stamps)), piece_count)
    }
  }
}

test "larger sheets with many divisions agree with the model" {
  expect_same_as_model(rectangle(4, 4), each(2, 4))
  expect_same_as_model(rectangle(6, 3), 3)
  expect_same_as_model(rectangle(6, 4), 4)
  expect_same_as_model(cells_of("###.../###.../###.../######/######/######"), 3)
}

// The counts come from a third solver, which was written in another language.
test "ragged sheets of 45 to 64 stamps have all their divisions counted" {
  set_time_limit(120s)
  (sketch, piece_count, count) = each(
    (".....#/...#####/..###.###/..###.###/..###.###/..######/######/#..###/...###/...#.#", 3, 2),
    ("..#/.####/.####/.####/#######/.########/.########/.########/...####", 3, 2),
    ("..######/.########/##########/##########/.########/..######", 3, 0),
    ("######/.######/..######/...######/....######/.....######/......######/.......######", 4, 28),
    (
      "....#/######/#######/#######/.#######/..#######/...#######/...#######/....######/.....#",
      4,
      85,
    ),
    (
      ".....#/.....#/...###/#######/#########/.########/..###.###/..########/..#########/"
        + "....#######/.....###/.....#/.....#",
      4,
      57,
    ),
  )
  found = find_all(cells_of(sketch), piece_count)
  expect found.size == count
  expect Set.of(found) == large_model.equal_divisions(cells_of(sketch), piece_count)
}
