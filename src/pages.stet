// Lays out the puzzle and its key as SVG pages.
import markup
import ./artwork { Tint }
import ./grid
import ./puzzles { Puzzle, Question }
import ./tears
import ./wording

const page_width = 720
const margin = 36

// The space between the edge of a mount and the stamps on it.
const padding = 30

const mount_width = page_width - 2 * margin
const plain_tint = Tint { paper: "#fffdf6", ink: "#7f9bb8" }
const star_tint = Tint { paper: "#fffdf6", ink: "#a32638" }

const piece_tints = [
  Tint { paper: "#fbd5d2", ink: "#b03a3a" },
  Tint { paper: "#cfe6fa", ink: "#2a62a0" },
  Tint { paper: "#fcefb4", ink: "#946a08" },
  Tint { paper: "#d2eecb", ink: "#2f7a45" },
]

// This takes only the question, so that nothing in the file can give the answer away.
pub fn puzzle(question: Question, sheet_number: Str) -> Text {
  var page = Page.new(wording.title)
  page.add_paragraph(wording.instructions(question))
  stamps = question.sheet.map(cell => {
    is_star = question.stars.has(cell)
    artwork.stamp(cell, is_star, if is_star { star_tint } else { plain_tint })
  })

  page.add_sheet(question.sheet, stamps, 560)

  page.finish(sheet_number)
}

pub fn key(solved: Puzzle, sheet_number: Str) -> Text {
  tinted = List.filled_by(solved.answer.size, at => {
    solved.answer[at].map(
      cell => artwork.stamp(cell, solved.question.stars.has(cell), piece_tints[at])
    )
  })

  var page = Page.new("{wording.title}: The Key")
  page.add_paragraph(wording.explanation(solved))
  page.add_sheet(
    solved.question.sheet,
    tinted.join([]) + [artwork.tear_lines(tears.tears(solved.answer))],
    400,
  )
  page.add_separated_pieces(solved, tinted)
  page.finish(sheet_number)
}

// A page is filled from the top, and `y` is how much of it has been used.
type Page { title: Text, parts: List<Html> = [], y: Int = 0 }

fn Page.new(title: Str) -> Page {
  var page = Page { title, y: margin }
  page.add_line(title, 32)
  page.y += 8
  page
}

fn Page.add_line(edit self, text: Str, font_size: Int) {
  @parts.push(label(text, font_size, page_width / 2, @y + font_size))
  @y += font_size * 3 / 2
}

// The first line is larger than the rest.
fn Page.add_paragraph(edit self, lines: [Text]) {
  for at, line in lines {
    @add_line(line, if at == 0 { 17 } else { 14 })
  }
}

fn Page.add_sheet(edit self, sheet: [grid.Cell], drawing: [Html], max_height: Int) {
  box = grid.bounds(sheet)
  scale = artwork.scale_to_fit(box, mount_width - 2 * padding, max_height)
  height = artwork.scaled_height(box, scale)
  top = @add_mount(height)
  @parts.push(artwork.centered(drawing, box, scale, page_width / 2, top + height / 2))
}

// Shows the pieces apart and at one scale, each the same way up as it was in the sheet.
fn Page.add_separated_pieces(edit self, solved: Puzzle, drawings: [List<Html>]) {
  columns = if drawings.size == 3 { 3 } else { 2 }
  rows = drawings.size / columns
  column_width = (mount_width - padding) / columns

  boxes = solved.answer.map(piece => grid.bounds(piece))
  scales = boxes.map(box => artwork.scale_to_fit(box, column_width - padding, 170))
  scale = scales.min_by(fit => fit) else panic("there are pieces")
  height = boxes.map(box => artwork.scaled_height(box, scale)).max() else panic("there are pieces")
  captions = List.filled_by(drawings.size, at => wording.caption(solved, at))
  line_count = captions.map(lines => lines.size).max() else panic("there are pieces")
  caption_height = caption_baseline(line_count - 1)
  row_height = height + caption_height + padding

  top = @add_mount(rows * row_height - padding)
  for at, drawing in drawings {
    x = margin + padding / 2 + (at % columns) * column_width + column_width / 2
    y = top + (at / columns) * row_height
    @parts.push(artwork.centered(drawing, boxes[at], scale, x, y + height / 2))
    for line, text in captions[at] {
      @parts.push(label(text, 13, x, y + height + caption_baseline(line)))
    }
  }
}

// Returns how far below a row of pieces this line of a caption is.
fn caption_baseline(line: Int) -> Int { 24 + 17 * line }

// Adds a card for stamps to lie on, with this much room inside. Returns where that room starts.
fn Page.add_mount(edit self, height: Int) -> Int {
  top = @y + 14
  @y = top + height + 2 * padding
  @parts.push("""
    <rect x="{margin}" y="{top}" width="{mount_width}" height="{@y - top}" rx="6" fill="#c9d1d9"/>

    """)
  top + padding
}

fn Page.finish(edit self, sheet_number: Str) -> Text {
  @y += 12
  @add_line("Sheet {sheet_number}", 11)
  height = @y + margin / 2
  svg: Html = """
    <svg xmlns="http://www.w3.org/2000/svg" xmlns:xlink="http://www.w3.org/1999/xlink" width="{page_width}" height="{height}" viewBox="0 0 {page_width} {height}" font-family="Georgia, Times New Roman, serif" text-anchor="middle">
    <title>{@title}</title>
    {artwork.designs()}
    <rect width="{page_width}" height="{height}" fill="#fff"/>
    {@parts}</svg>

    """
  svg.xml()
}

fn label(text: Str, font_size: Int, x: Int, baseline: Int) -> Html {
  """
    <text x="{x}" y="{baseline}" font-size="{font_size}" fill="#222a33">{text}</text>

    """
}
