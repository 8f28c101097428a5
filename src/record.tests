fn numbers(contents: [u8]) -> List<Text> { parse(contents).map(recipe => recipe.sheet_number()) }

expect parse("4x9-stars-12")
  == [Recipe { piece_count: 4, piece_size: 9, needs_stars: true, seed: 12 }]

test "notes, comments, blank lines and Windows line ends are passed over" {
  expect numbers("") == []
  expect numbers("# Printed so far\r\n3x7-5 January\r\n\r\n2x6-2 February, for juniors")
    == ["3x7-5", "2x6-2"]
  expect numbers("#3x7-1\n \t\n2x4-0\r\n4x16-stars-18446744073709551615 \n2x4-0 # 3x7-2")
    == ["2x4-0", "4x16-stars-18446744073709551615", "2x4-0"]
}

test "a record may have a byte-order mark, and notes that aren't UTF-8" {
  expect numbers("\u{feff}3x7-5") == ["3x7-5"]
  expect numbers(concat(["3x7-5 f", [0xe9], "vrier"])) == ["3x7-5"]
}

test "any other line is refused, by its number among all the lines" {
  line = each(
    "1x7-1",
    "5x7-1 March",
    "3x3-1",
    "3x17-1",
    "3x7-18446744073709551616",
    "3x7",
    "3x7-",
    "3x7-stars",
    "3x7--1",
    "3x7-01",
    "+3x7-1",
    "3X7-1",
    "3x7-star-1",
    "3x7-stars-stars-1",
    "3x7-1-2",
    "3x7-1,March",
    "3x7-1\tMarch",
    " 3x7-1",
    " # March",
    "March",
  )
  expect parse("# So far\r\n3x7-5\n\n{line}\nwrong too") fails InvalidLine { line_number: 4 }
}

type Line = number(Recipe) | noted(Recipe) | comment | spaces | empty

fn Line.written(self) -> Text {
  match self {
    :number(recipe) => recipe.sheet_number()
    :noted(recipe) => "{recipe.sheet_number()} for juniors"
    :comment => "# 3x7-1 is next"
    :spaces => " \t"
    :empty => ""
  }
}

table LineEnd | written: Str {
  unix        | "\n"
  windows     | "\r\n"
  old_mac     | "\r"
}

test "a record has the same sheets and line numbers, whichever line ends it has" (
  lines: List<(Line, LineEnd)>,
  has_byte_order_mark: Bool,
  next: Recipe,
) {
  var text: Text = if has_byte_order_mark { "\u{feff}" } else { "" }
  var recipes = List<Recipe>(), line_count = 0
  for (line, end) in lines {
    // These two would make one CR LF.
    if text.ends_with("\r") and line == :empty and end == :unix { line_count -= 1 }

    text += line.written() + end.written
    line_count += 1
    if line is :number(recipe) | :noted(recipe) { recipes.push(recipe) }
  }

  expect parse(text) == recipes
  expect parse(text + next.sheet_number()) == recipes + [next]
  expect parse(extended(text, [next])) == recipes + [next]
  expect parse("{text}March") fails InvalidLine { line_number: line_count + 1 }
}

test "what's added reads back after what was there, however that ended" (recipes: List<Recipe>) {
  for before in [
    "",
    "3x7-5",
    "3x7-5\n",
    "3x7-5\r",
    "3x7-5\r\n",
    "3x7-5 May",
    "# So far",
    " ",
    "\u{feff}",
  ] {
    after = extended(before, recipes)
    expect after.starts_with(before) and parse(after) == parse(before) + recipes
  }
}
