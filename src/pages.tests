import ./grid { Cell }
import ./maker { PieceCount, Recipe }

data Drawn { cell: Cell, is_star: Bool, paper: Text, ink: Text }

fn attribute(element: Str, name: Str) -> Text {
  (_, some(rest)) = element.cut_text(" {name}=\"") else panic("no {name}")
  rest.cut('"').0
}

fn grid_line(element: Str, name: Str) -> Int {
  (attribute(element, name).to_int() else panic("not a number")) / artwork.side
}

// Reads back the stamps in each of a page's drawings.
fn drawings(svg: Str) -> List<List<Drawn>> {
  svg.split_text("<g transform=").list()[1..].map(group => {
    group.lines().filter(line => line.starts_with("<use ")).map(line => Drawn {
      cell: Cell { x: grid_line(line, "x"), y: grid_line(line, "y") },
      is_star: attribute(line, "xlink:href") == "#star",
      paper: attribute(line, "fill"),
      ink: attribute(line, "color"),
    })
  })
}

test "the puzzle shows the sheet and its stars, and no hint of the pieces" (
  piece_count: PieceCount,
  needs_stars: Bool,
  seed: u64,
) {
  question = maker.make(Recipe { piece_count, piece_size: 6, needs_stars, seed }).question
  svg = puzzle(question, "1")
  [stamps] = drawings(svg) else panic("expected one drawing")
  expect stamps.map(stamp => stamp.cell) == grid.in_reading_order(question.sheet)
  expect stamps.filter(stamp => stamp.is_star).map(stamp => stamp.cell) == question.stars
  expect Set.of(stamps.map(stamp => (stamp.is_star, stamp.paper, stamp.ink))).size
    == if question.stars.is_empty() { 1 } else { 2 }
  expect svg.contains("exactly one star") == not question.stars.is_empty()
}
