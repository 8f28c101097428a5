// What the puzzle and its key say, whether they're printed as text or drawn.
import ./grid
import ./puzzles { Puzzle, Question }

pub const title = "Tear Into Equal Shapes"

// The first sentence is the task, and the others are its conditions.
pub fn instructions(question: Question) -> List<Text> {
  count = number_word(question.piece_count)
  var lines: List<Text> = [
    "Tear this sheet along its perforations into {count} pieces of the same shape.",
    "Use all {question.sheet.size} stamps. Each piece must hold together by the sides of its stamps.",
    if question.is_face_up {
      "A piece may be turned to match another, but not flipped over."
    } else {
      "A piece may be turned or flipped over to match another."
    },
  ]
  if not question.stars.is_empty() {
    lines.push("Each piece must have exactly one star, which can be anywhere in it.")
  }

  lines.push("There is only one way to do it.")
  lines
}

pub fn explanation(puzzle: Puzzle) -> List<Text> {
  count = number_word(puzzle.answer.size)
  var lines: List<Text> = ["Each of the {count} pieces has {puzzle.answer[0].size} stamps."]
  if puzzle.rival_count > 0 {
    ways = puzzle.rival_count.with_noun("other way", "other ways")
    lines.push("The stars rule out {ways} to tear the sheet into equal shapes.")
  }

  lines
}

// Returns the name of the piece at this position in the answer.
pub fn letter(position: Int) -> Char { Char("ABCD"[position]) }

// Says how to lay the first piece on the one at this position in the answer. Each step has a
// line of its own, to fit under the piece.
pub fn caption(puzzle: Puzzle, position: Int) -> List<Text> {
  if position == 0 { return ["{letter(0)}"] }

  pose = grid.find_pose(puzzle.answer[0], puzzle.answer[position])
    else panic("the pieces have one shape")
  steps = pose.description.replace(", ", ",\n")
  "{letter(position)} is {letter(0)} {steps}".lines().map(line => copy line)
}

fn number_word(piece_count: Int) -> Str { ["two", "three", "four"][piece_count - 2] }
