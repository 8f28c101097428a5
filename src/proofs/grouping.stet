// The rules depend on how a division groups the stamps, and not on the order that it lists them in.
import ../grid { Cell }
import ../rules

proof fn tears_are_alike(a: [List<Cell>], b: [List<Cell>]) {
  require rules.same_division(a, b), rules.is_straight_tear(b)
  claim rules.is_straight_tear(a)

  prove every one: Cell, other: Cell {
    if rules.are_torn_apart(a, one, other) { rules.are_torn_apart(b, one, other) }
  }
}

pub proof fn order_of_listing_is_ignored(stars: [Cell]) {
  claim every a: [List<Cell>], b: [List<Cell>] {
    if rules.same_division(a, b) and rules.one_star_each(stars, b) { rules.one_star_each(stars, a) }
  }

  claim every a: [List<Cell>], b: [List<Cell>] {
    if rules.same_division(a, b) and rules.is_straight_tear(b) { rules.is_straight_tear(a) }
  } by {
    tears_are_alike(a, b)
  }
}
