// Lays out the puzzle, its key and its column as SVG pages.
import markup
import ./artwork { Tint }
import ./grid
import ./puzzles { Puzzle, Question }
import ./tears
import ./wording

const page_width = 720
const margin = 36

// The space between the edge of a mount and the stamps on it.
const padding = 30

// The space above a mount, and all the height that a mount takes apart from the room for its
// stamps.
const mount_gap = 14
const mount_overhead = mount_gap + 2 * padding

const mount_width = page_width - 2 * margin

// The most room that the sheet gets on the puzzle's page. The key gives it less, since the
// separated pieces go below it, in up to two rows.
const puzzle_sheet_height = 560
const key_sheet_height = 400
const key_piece_height = 170

const title_size = 32
const task_size = 17
const body_size = 14
const caption_size = 13
const footer_size = 11

const column_width_mm = 130
const column_height_mm = 190

// A column is printed smaller than the other pages, so its words are set larger. These come to
// about 8 and 9 points.
const column_font_size = 16
const heading_size = 18

// The most room that last time's answer gets in a column, and how large its stamps may be, compared
// with the puzzle's.
const answer_height = 240
const answer_ratio = 0.75

const card: Literal = "#c9d1d9"
const pale_card: Literal = "#f6f8fa"  // In gray, the pieces' tints are almost the shade of `card`.

const plain_tint = Tint { paper: "#fffdf6", ink: "#7f9bb8" }
const star_tint = Tint { paper: "#fffdf6", ink: "#a32638" }

const piece_tints = [
  Tint { paper: "#fbd5d2", ink: "#b03a3a" },
  Tint { paper: "#cfe6fa", ink: "#2a62a0" },
  Tint { paper: "#fcefb4", ink: "#946a08" },
  Tint { paper: "#d2eecb", ink: "#2f7a45" },
]

// This takes only the question, so that nothing in the file can give the answer away.
pub fn puzzle(question: Question, sheet_number: Str) -> Text {
  var page = Page.new(wording.title)
  page.add_paragraph(wording.instructions(question))
  page.add_sheet(question.sheet, plain_stamps(question), puzzle_sheet_height)
  page.finish(sheet_number)
}

fn plain_stamps(question: Question) -> List<Html> {
  question.sheet.map(cell => {
    is_star = question.stars.has(cell)
    artwork.stamp(cell, is_star, if is_star { star_tint } else { plain_tint })
  })
}

pub fn key(solved: Puzzle, sheet_number: Str) -> Text {
  tinted = List.filled_by(solved.answer.size, at => {
    solved.answer[at].map(
      cell => artwork.stamp(cell, solved.question.stars.has(cell), piece_tints[at])
    )
  })

  var page = Page.new("{wording.title}: The Key")
  page.add_paragraph(wording.explanation(solved))
  page.add_sheet(
    solved.question.sheet,
    tinted.join([]) + [artwork.tear_lines(tears.tears(solved.answer))],
    key_sheet_height,
  )
  page.add_separated_pieces(solved, tinted)
  page.finish(sheet_number)
}

pub data LastTime { solved: Puzzle, sheet_number: Text }

// A column always has the same size, so its puzzle gets whatever room the rest leaves.
pub fn column(question: Question, sheet_number: Str, previous: LastTime?) -> Text {
  height = page_width * column_height_mm / column_width_mm
  var page = Page.new(wording.title)
  page.add_paragraph(wording.instructions(question), column_font_size)
  page.add_line("Sheet {sheet_number}", column_font_size)

  var room = height - margin - page.y - mount_overhead
  if previous is not none {
    room -= mount_gap + line_height(heading_size) + mount_overhead + answer_height
  }

  scale = sheet_scale(question.sheet, room)
  page.add_mounted(question.sheet, plain_stamps(question), scale, room)
  if previous is some(last) { page.add_last_answer(last, scale * answer_ratio) }
  page.svg(height, "{column_width_mm}mm", "{column_height_mm}mm")
}

// A page is filled from the top, and `y` is how much of it has been used.
type Page { title: Text, parts: List<Html> = [], y: Int = 0 }

fn Page.new(title: Str) -> Page {
  var page = Page { title, y: margin }
  page.add_line(title, title_size)
  page.y += 8
  page
}

fn Page.add_line(edit self, text: Str, font_size: Int) {
  @parts.push(label(text, font_size, page_width / 2, @y + font_size))
  @y += line_height(font_size)
}

fn line_height(font_size: Int) -> Int { font_size * 3 / 2 }

// The first line is larger than the rest.
fn Page.add_paragraph(edit self, lines: [Text], font_size: Int = body_size) {
  for at, line in lines {
    @add_line(line, if at == 0 { task_size } else { font_size })
  }
}

fn sheet_scale(sheet: [grid.Cell], max_height: Int) -> F64 {
  artwork.scale_to_fit(grid.bounds(sheet), mount_width - 2 * padding, max_height)
}

fn Page.add_sheet(edit self, sheet: [grid.Cell], drawing: [Html], max_height: Int) {
  scale = sheet_scale(sheet, max_height)
  @add_mounted(sheet, drawing, scale, artwork.scaled_height(grid.bounds(sheet), scale))
}

// Puts the drawing of a sheet in the middle of a mount that has this much room.
fn Page.add_mounted(
  edit self,
  sheet: [grid.Cell],
  drawing: [Html],
  scale: F64,
  height: Int,
  color: Literal = card,
) {
  top = @add_mount(height, color)
  @parts.push(
    artwork.centered(drawing, grid.bounds(sheet), scale, page_width / 2, top + height / 2)
  )
}

fn Page.add_last_answer(edit self, last: LastTime, max_scale: F64) {
  (question, answer) = (last.solved.question, last.solved.answer)
  var drawing = List<Html>()
  for at, piece in answer {
    for cell in piece {
      is_star = question.stars.has(cell)
      drawing.push(artwork.lettered_stamp(cell, is_star, piece_tints[at], wording.letter(at)))
    }
  }

  drawing.push(artwork.tear_lines(tears.tears(answer)))

  @y += mount_gap
  @add_line("Last time's answer: Sheet {last.sheet_number}", heading_size)
  scale = min(sheet_scale(question.sheet, answer_height), max_scale)
  @add_mounted(question.sheet, drawing, scale, answer_height, pale_card)
}

// Shows the pieces apart and at one scale, each the same way up as it was in the sheet.
fn Page.add_separated_pieces(edit self, solved: Puzzle, drawings: [List<Html>]) {
  columns = if drawings.size == 3 { 3 } else { 2 }
  rows = drawings.size / columns
  column_width = (mount_width - padding) / columns

  boxes = solved.answer.map(piece => grid.bounds(piece))
  scales = boxes.map(box => artwork.scale_to_fit(box, column_width - padding, key_piece_height))
  scale = scales.min_by(fit => fit) else panic("there are pieces")
  height = boxes.map(box => artwork.scaled_height(box, scale)).max() else panic("there are pieces")
  captions = List.filled_by(drawings.size, at => wording.caption(solved, at))
  line_count = captions.map(lines => lines.size).max() else panic("there are pieces")
  caption_height = caption_baseline(line_count - 1)
  row_height = height + caption_height + padding

  top = @add_mount(rows * row_height - padding)
  for at, drawing in drawings {
    x = margin + padding / 2 + (at % columns) * column_width + column_width / 2
    y = top + (at / columns) * row_height
    @parts.push(artwork.centered(drawing, boxes[at], scale, x, y + height / 2))
    for line, text in captions[at] {
      @parts.push(label(text, caption_size, x, y + height + caption_baseline(line)))
    }
  }
}

// Returns how far below a row of pieces this line of a caption is.
fn caption_baseline(line: Int) -> Int { 24 + 17 * line }

// Adds a card for stamps to lie on, with this much room inside. Returns where that room starts.
fn Page.add_mount(edit self, height: Int, color: Literal = card) -> Int {
  top = @y + mount_gap
  @y = top + height + 2 * padding
  @parts.push("""
    <rect x="{margin}" y="{top}" width="{mount_width}" height="{@y - top}" rx="6" fill="{color}"/>

    """)
  top + padding
}

fn Page.finish(edit self, sheet_number: Str) -> Text {
  @y += 12
  @add_line("Sheet {sheet_number}", footer_size)
  height = @y + margin / 2
  @svg(height, "{page_width}", "{height}")
}

// `height` is in the page's own units, which are scaled to the size that it's shown at.
fn Page.svg(self, height: Int, shown_width: Str, shown_height: Str) -> Text {
  svg: Html = """
    <svg xmlns="http://www.w3.org/2000/svg" xmlns:xlink="http://www.w3.org/1999/xlink" width="{shown_width}" height="{shown_height}" viewBox="0 0 {page_width} {height}" font-family="Georgia, Times New Roman, serif" text-anchor="middle">
    <title>{@title}</title>
    {artwork.designs()}
    <rect width="{page_width}" height="{height}" fill="#fff"/>
    {@parts}</svg>

    """
  svg.xml()
}

fn label(text: Str, font_size: Int, x: Int, baseline: Int) -> Html {
  """
    <text x="{x}" y="{baseline}" font-size="{font_size}" fill="#222a33">{text}</text>

    """
}
