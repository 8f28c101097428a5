import random
import ./grid { Cell }
import ./maker { PieceCount, Recipe }
import ./puzzles
import ./sketch { pieces_of }

data Drawn { cell: Cell, is_star: Bool, paper: Text, ink: Text }

fn attribute(element: Str, name: Str) -> Text {
  (_, some(rest)) = element.cut_text(" {name}=\"") else panic("no {name}")
  rest.cut('"').0
}

fn grid_line(element: Str, name: Str) -> Int {
  (attribute(element, name).to_int() else panic("not a number")) / artwork.side
}

// Reads back the stamps in each of a page's drawings.
fn drawings(svg: Str) -> List<List<Drawn>> {
  svg.split_text("<g transform=").list()[1..].map(group => {
    group.lines().filter(line => line.starts_with("<use ")).map(line => Drawn {
      cell: Cell { x: grid_line(line, "x"), y: grid_line(line, "y") },
      is_star: attribute(line, "xlink:href") == "#star",
      paper: attribute(line, "fill"),
      ink: attribute(line, "color"),
    })
  })
}

test "the puzzle shows the sheet and its stars, and no hint of the pieces" (
  piece_count: PieceCount,
  needs_stars: Bool,
  seed: u64,
) {
  question = maker.make(Recipe { piece_count, piece_size: 6, needs_stars, seed }).question
  svg = puzzle(question, "1")
  [stamps] = drawings(svg) else panic("expected one drawing")
  expect stamps.map(stamp => stamp.cell) == grid.in_reading_order(question.sheet)
  expect stamps.filter(stamp => stamp.is_star).map(stamp => stamp.cell) == question.stars
  expect Set.of(stamps.map(stamp => (stamp.is_star, stamp.paper, stamp.ink))).size
    == if question.stars.is_empty() { 1 } else { 2 }
  expect svg.contains("exactly one star") == not question.stars.is_empty()
}

test "the key gives each piece its own tint, in the sheet and apart from it" (
  piece_count: PieceCount,
  needs_stars: Bool,
  seed: u64,
) {
  solved = maker.make(Recipe { piece_count, piece_size: 6, needs_stars, seed })
  shown = drawings(key(solved, "1"))
  apart = shown[1..]
  expect shown[0] == apart.join([])
  expect apart.map(piece => piece.map(stamp => stamp.cell)) == solved.answer
  expect apart.all(piece => piece.all(stamp => stamp.paper == piece[0].paper))
  expect Set.of(apart.map(piece => piece[0].paper)).size == piece_count
  expect shown[0].all(stamp => stamp.is_star == solved.question.stars.has(stamp.cell))
}

test "the key marks the tears, and says how the pieces match" {
  var rng = random.new(1)
  svg = key(puzzles.from_pieces(pieces_of("A.../AAB./ABBB"), edit rng), "1")
  expect svg.contains(`d="M120 60v60M60 120v60M60 120h60"`)
  expect svg.contains(">B is A turned left<")
}
