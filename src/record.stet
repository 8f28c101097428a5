// The list of the sheets that have been used, which the editor may also write by hand. It's kept as
// bytes, since a note may be in any encoding.
import ./maker { PieceCount, PieceSize, Recipe }

// Some Windows editors start a file with this.
const byte_order_mark: [u8] = [0xef, 0xbb, 0xbf]

pub data InvalidLine { line_number: Int }

pub InvalidLine is Shown {
  fn text(self) -> LogLine {
    "line {@line_number} of the record doesn't start with a valid sheet number, such as 3x7-1 or 4x9-stars-12"
  }
}

// LF, CR LF and CR alone each end one line.
fn with_lf_line_ends(text: [u8]) -> List<u8> { text.replace("\r\n", "\n").replace("\r", "\n") }

pub fn parse(contents: [u8]) -> List<Recipe> {
  text = with_lf_line_ends(contents.strip_prefix(byte_order_mark) else contents)
  var recipes = List<Recipe>()
  for at, line in text.split('\n').list() {
    if line.trim().is_empty() or line.starts_with("#") { continue }

    recipes.push(parse_number(line.cut(' ').0) else fail InvalidLine { line_number: at + 1 })
  }

  recipes
}

fn parse_number(number: [u8]) -> Recipe? {
  (pieces, size) = number.cut('-').0.cut('x')
  recipe = Recipe {
    piece_count: try PieceCount.of(try pieces.to_int()),
    piece_size: try PieceSize.of(try (try size).to_int()),
    needs_stars: number.contains("stars"),
    seed: try (try number.cut_last('-').1).to_u64(),
  }

  // This refuses any other spelling, and anything else between the parts that were read.
  if recipe.sheet_number().bytes == number { recipe } else { none }
}

// Returns the record with a line for each of these recipes at its end.
pub fn extended(contents: [u8], recipes: [Recipe]) -> List<u8> {
  claim result.starts_with(contents)

  var longer = copy contents
  if not contents.is_empty() and not with_lf_line_ends(contents).ends_with("\n") {
    longer.push('\n')
  }

  for recipe in recipes { longer.extend("{recipe.sheet_number()}\n") }
  longer
}
