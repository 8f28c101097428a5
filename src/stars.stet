// Stars are the special stamps. When a sheet has any, each piece has to get exactly one.
import random
import ./divisions { Division, Piece }
import ./grid { Cell }
import ./rules

// Whether a division meets the rule about stars. A sheet without stars has no such rule.
pub fn allow(stars: [Cell], pieces: [Piece]) -> Bool {
  claim result == (stars.is_empty() or rules.one_star_each(stars, pieces))

  stars.is_empty() or pieces.all(piece => stars.count(star => piece.has(star)) == 1)
}

// Returns a star for each piece of the answer, placed so that every rival breaks the rule. Returns
// none if no placing does that.
pub fn choose(answer: [Piece], rivals: [Division], edit rng: random.Rng) -> List<Cell>? {
  claim if result is some(chosen) {
    every star in chosen {
      any piece in answer { piece.has(star) }
    }
  }

  claim if result is some(chosen) { chosen.size == answer.size }
  claim if result is some(chosen) and chosen.all_distinct(star => star) {
    rules.is_in_reading_order(chosen)
  }

  // Otherwise the stars would tend to mark the top left corners of the pieces.
  var candidates = copy answer
  for edit piece in candidates { rng.shuffle(edit piece) }

  stars = try complete([], candidates, rivals)
  grid.in_reading_order(stars)
}

// Tries each way of adding a star for the pieces that don't have one yet.
fn complete(stars: [Cell], pieces: [Piece], rivals: [Division]) -> List<Cell>? {
  claim if result is some(chosen) {
    every star in chosen {
      stars.has(star) or any piece in pieces { piece.has(star) }
    }
  }

  claim if result is some(chosen) { chosen.size == pieces.size }

  if stars.size == pieces.size {
    return if rivals.any(rival => allow(stars, rival)) { none } else { stars }
  }

  for cell in pieces[stars.size] {
    if complete(stars + [cell], pieces, rivals) is some(found) { return found }
  }

  none
}
