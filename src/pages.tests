import random
import ./grid { Cell }
import ./maker { PieceCount }
import ./model
import ./puzzles
import ./samples { recipe_of }
import ./sketch { cells_of, pieces_of }
import ./svg_reader { Area }

fn drawings(svg: Str) -> List<List<svg_reader.Stamp>> {
  svg_reader.read(svg).drawings.map(drawing => drawing.stamps)
}

test "the puzzle shows the sheet and its stars, and no hint of the pieces" (
  piece_count: PieceCount,
  needs_stars: Bool,
  seed: u64,
) {
  question = maker.make(recipe_of(piece_count, 6, seed, needs_stars)).question
  svg = puzzle(question, "1")
  [stamps] = drawings(svg) else panic("expected one drawing")
  expect stamps.map(stamp => stamp.cell) == grid.in_reading_order(question.sheet)
  expect stamps.filter(stamp => stamp.is_star).map(stamp => stamp.cell) == question.stars
  expect Set.of(stamps.map(stamp => (stamp.is_star, stamp.paper, stamp.ink, stamp.letter))).size
    == if question.stars.is_empty() { 1 } else { 2 }
  expect svg.contains("exactly one star") == not question.stars.is_empty()
}

test "the key gives each piece its own tint, in the sheet and apart from it" (
  piece_count: PieceCount,
  needs_stars: Bool,
  seed: u64,
) {
  solved = maker.make(recipe_of(piece_count, 6, seed, needs_stars))
  shown = drawings(key(solved, "1"))
  apart = shown[1..]
  expect shown[0] == apart.join([])
  expect apart.map(piece => piece.map(stamp => stamp.cell)) == solved.answer
  expect apart.all(piece => piece.all(stamp => stamp.paper == piece[0].paper))
  expect Set.of(apart.map(piece => piece[0].paper)).size == piece_count
  expect shown[0].all(stamp => stamp.is_star == solved.question.stars.has(stamp.cell))
}

test "the key marks the tears, and says how the pieces match" {
  var rng = random.new(1)
  svg = key(puzzles.from_pieces(pieces_of("A.../AAB./ABBB"), edit rng), "1")
  expect svg.contains(`d="M120 60v60M60 120v60M60 120h60"`)
  expect svg.contains(">B is A turned left<")
}

test "the key draws a line between every two stamps of different pieces, and nowhere else" {
  set_time_limit(120s)
  solved = samples.each_puzzle()
  var expected = List<(Cell, Cell)>()
  for at, piece in solved.answer {
    for a in piece {
      for b in solved.answer[..at].join([]).filter(other => model.touches(a, other)) {
        // These are the two corners that the stamps share.
        expected.push(
          (
            Cell { x: max(a.x, b.x), y: max(a.y, b.y) },
            Cell { x: min(a.x, b.x) + 1, y: min(a.y, b.y) + 1 },
          )
        )
      }
    }
  }

  shown = svg_reader.read(key(solved, "1")).drawings
  expect Set.of(shown[0].lines) == Set.of(expected) and shown[0].lines.size == expected.size
  expect shown[1..].all(drawing => drawing.lines.is_empty())
  expect svg_reader.read(puzzle(solved.question, "1")).drawings[0].lines.is_empty()
}

// Does what a caption says, as a reader would. Turning right takes the top of a piece to its right.
// It knows only steps that have one meaning, so a bare "flipped" or "turned" mustn't be added.
fn follow(words: Str, piece: [Cell]) -> List<Cell> {
  var cells = copy piece
  for step in words.split_text(", then ") {
    cells = cells.map(cell => match step {
      "moved along" => cell
      "flipped left to right" => Cell { x: -cell.x, y: cell.y }
      "flipped top to bottom" => Cell { x: cell.x, y: -cell.y }
      "turned right" => Cell { x: -cell.y, y: cell.x }
      "turned halfway" => Cell { x: -cell.x, y: -cell.y }
      "turned left" => Cell { x: cell.y, y: -cell.x }
      else => panic("a reader can't follow {step}")
    })
  }

  cells
}

test "following a caption turns piece A into the piece that's drawn above it" {
  set_time_limit(120s)
  solved = samples.each_puzzle()
  apart = svg_reader.read(key(solved, "1")).drawings[1..]
  pieces = apart.map(drawing => drawing.stamps.map(stamp => stamp.cell))
  captions = apart.map(drawing => drawing.caption?.text else panic("no caption"))
  expect pieces == solved.answer and captions[0] == "A"
  for at in 1..pieces.size {
    words = captions[at].strip_prefix("{Char("ABCD"[at])} is A ") else panic("a wrong letter")
    expect model.is_slid_copy(follow(words, pieces[0]), pieces[at])
    expect (words == "moved along") == model.is_slid_copy(pieces[0], pieces[at])
  }
}

test "a caption with a flip and a turn says which way to flip" {
  solved = maker.make(recipe_of(3, 7, 104))
  expect svg_reader.read(key(solved, "1")).drawings[2].caption?.text
    == "B is A flipped left to right, then turned right"
}

test "the words for each pose say what it does" {
  pose = each(grid.Pose.all)
  piece = pieces_of("A./A./AA")[0]
  expect follow(pose.description, piece) == piece.map(cell => pose.apply(cell))
}

fn are_apart(areas: [Area]) -> Bool {
  every i, area in areas { not areas[..i].any(other => other.overlaps(area)) }
}

// Pieces that were any closer than this could be taken for one.
const least_gap = 20.0

fn expect_tidy(svg: Str) {
  picture = svg_reader.read(svg)
  stamps = picture.drawings.map(drawing => drawing.area().grown(least_gap / 2.0))
  words = picture.labels.map(label => label.area)
  expect (picture.mounts + stamps + words).all(area => picture.page.holds(area))
  expect stamps.all(area => picture.mounts.any(mount => mount.holds(area)))
  expect words.all(
    area => picture.mounts.all(mount => mount.holds(area) or not mount.overlaps(area))
  )
  expect are_apart(picture.mounts)
  expect are_apart(stamps + words)
}

fn expect_tidy_pages(solved: Puzzle) {
  longest_number = "4x16-stars-{u64.max_value()}"
  expect_tidy(puzzle(solved.question, longest_number))
  svg = key(solved, longest_number)
  expect_tidy(svg)

  // The pieces have one scale, and each has its caption below it, with no other piece between.
  apart = svg_reader.read(svg).drawings[1..]
  for drawing in apart {
    piece = drawing.area()
    caption = drawing.caption?.area else panic("no caption")
    expect drawing.scale == apart[0].scale and piece.bottom < caption.top
    expect ((piece.left + piece.right) - (caption.left + caption.right)).abs() < 1.0
    with_caption = Area { ..piece, bottom: caption.bottom }
    expect apart.count(other => other.area().overlaps(with_caption)) == 1
  }
}

test "the stamps stay on the page, and the pieces and the words stay apart" {
  set_time_limit(120s)
  expect_tidy_pages(samples.each_puzzle())
}

// The maker prefers compact sheets, so it would seldom offer one like these.
fn each_long_puzzle() -> Puzzle {
  pose = each(grid.Pose.upright, :right)

  // Each piece is a long, shallow step, which fits against the end of the one before.
  step = cells_of("##############./.............##")
  pieces = List.filled_by(each(2..5), at => {
    step.map(cell => pose.apply(Cell { x: cell.x + 14 * at, y: cell.y }))
  })

  var rng = random.new(1)
  puzzles.from_pieces(pieces, edit rng)
}

test "very wide and very tall sheets fit too" { expect_tidy_pages(each_long_puzzle()) }

test "long captions don't run together in narrow columns" {
  expect_tidy_pages(maker.make(recipe_of(3, 7, 104)))
}

test "a caption for each pose fits beside one for each other" {
  set_time_limit(120s)
  var pairs = Set<List<grid.Pose>>()
  for seed in 0..3000 {
    solved = maker.make(recipe_of(3, 5, u64(seed)))
    poses = solved.answer[1..].map(
      piece => grid.find_pose(solved.answer[0], piece) else panic("no match")
    )
    if pairs.add(poses) { expect_tidy_pages(solved) }

    // No puzzle has both B and C upright.
    if pairs.size == 8 * 8 - 1 { return }
  }

  panic("only {pairs.size} pairs of poses were made")
}

fn expect_good_column(question: Question, previous: Puzzle) {
  number = "4x16-stars-{u64.max_value()}"
  last_number = "4x16-stars-{u64.max_value() - 1}"
  words = [copy wording.title] + wording.instructions(question) + ["Sheet {number}"]

  alone = column(question, number, none)
  expect drawings(alone) == drawings(puzzle(question, number))
  expect svg_reader.read(alone).labels.map(label => label.text) == words

  both = column(question, number, LastTime { solved: previous, sheet_number: last_number })
  picture = svg_reader.read(both)
  [asked, answered] = picture.drawings else panic("expected two drawings")
  expect asked.stamps == drawings(alone)[0]
  expect picture.labels.map(label => label.text)
    == words + ["Last time's answer: Sheet {last_number}"]

  heading = picture.labels[words.size].area
  expect asked.area().bottom < heading.top and heading.bottom < answered.area().top
  expect answered.scale < asked.scale

  // The answer is the key's whole sheet, with letters.
  keyed = svg_reader.read(key(previous, last_number)).drawings[0]
  expect answered.stamps.map(stamp => svg_reader.Stamp { ..stamp, letter: none }) == keyed.stamps
  expect answered.lines == keyed.lines
  for at, piece in previous.answer {
    lettered = answered.stamps.filter(stamp => stamp.letter == "{Char("ABCD"[at])}")
    expect lettered.map(stamp => stamp.cell) == piece
  }

  for svg in [alone, both] {
    expect svg.lines()[0].contains(` width="130mm" height="190mm" `)
    expect svg_reader.read(svg).drawings[0].lines.is_empty()
    expect_tidy(svg)
  }
}

test "a column shows its puzzle above last time's answer, and both fit at every size" {
  set_time_limit(120s)
  sample = samples.each_puzzle()
  small = maker.make(recipe_of(2, 4, 1, needs_stars: true))
  expect_good_column(sample.question, small)
  expect_good_column(small.question, sample)
  expect_good_column(sample.question, sample)
}

test "very wide and very tall sheets fit in a column together" {
  expect_good_column(each_long_puzzle().question, each_long_puzzle())
}

test "a face-up puzzle's pages forbid flips, and its key speaks only of moves and turns" {
  set_time_limit(120s)
  solved = samples.each_face_up_puzzle()
  for svg in [puzzle(solved.question, "1"), column(solved.question, "1", none)] {
    expect svg_reader.read(svg).labels
        .map(label => label.text)
        .filter(text => text.contains("flip"))
      == ["A piece may be turned to match another, but not flipped over."]
  }

  expect not key(solved, "1").contains("flip")
  expect_tidy_pages(solved)
  expect_good_column(solved.question, solved)
}
