import ./large_model
import ./maker
import ./model
import ./pages
import ./plain_text
import ./samples { recipe_of }

// Counts as a reader would, going by the conditions that are printed with the puzzle.
fn other_ways(solved: Puzzle) -> Int {
  question = solved.question
  may_flip = pages.puzzle(question, "1").contains("may be turned or flipped over")
  all = large_model.equal_divisions(question.sheet, question.piece_count)
  all.count(pieces => pieces != solved.answer and (may_flip or model.is_face_up(pieces)))
}

fn expect_count_in_key(solved: Puzzle, ways: Int) {
  for shown in [pages.key(solved, "1"), plain_text.key(solved)] {
    count = shown.cut_text("The stars rule out ").1.map(rest => rest.cut(' ').0)
    if ways == 0 { expect count is none } else { expect count == "{ways}" }
  }
}

test "a key counts just the other ways that meet every printed condition but the stars" {
  set_time_limit(120s)
  var lowered_counts = 0
  for piece_count in 2..=4 {
    for piece_size in 4..=8 {
      for seed in u64(0)..50 {
        plain = maker.make(recipe_of(piece_count, piece_size, seed, needs_stars: seed < 45))
        face_up = plain.face_up() else continue
        (plain_ways, face_up_ways) = (other_ways(plain), other_ways(face_up))
        expect_count_in_key(plain, plain_ways)
        expect_count_in_key(face_up, face_up_ways)
        if face_up_ways < plain_ways { lowered_counts += 1 }
      }
    }
  }

  // Few sheets have both a rival that needs a flip and one that doesn't.
  expect lowered_counts > 1
}
