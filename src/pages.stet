// Lays out the puzzle as an SVG page.
import markup
import ./artwork { Tint }
import ./grid
import ./puzzles { Question }
import ./wording

const page_width = 720
const margin = 36

// The space between the edge of a mount and the stamps on it.
const padding = 30

const mount_width = page_width - 2 * margin
const plain_tint = Tint { paper: "#fffdf6", ink: "#7f9bb8" }
const star_tint = Tint { paper: "#fffdf6", ink: "#a32638" }

// This takes only the question, so that nothing in the file can give the answer away.
pub fn puzzle(question: Question, sheet_number: Str) -> Text {
  var page = Page.new(wording.title)
  page.add_paragraph(wording.instructions(question))
  page.add_sheet(question.sheet, question.sheet.map(cell => {
    is_star = question.stars.has(cell)
    artwork.stamp(cell, is_star, if is_star { star_tint } else { plain_tint })
  }))

  page.finish(sheet_number)
}

// A page is filled from the top, and `y` is how much of it has been used.
type Page { title: Text, parts: List<Html> = [], y: Int = 0 }

fn Page.new(title: Str) -> Page {
  var page = Page { title, y: margin }
  page.add_line(title, 32)
  page.y += 8
  page
}

fn Page.add_line(edit self, text: Str, font_size: Int) {
  @parts.push(label(text, font_size, page_width / 2, @y + font_size))
  @y += font_size * 3 / 2
}

// The first line is larger than the rest.
fn Page.add_paragraph(edit self, lines: [Text]) {
  for at, line in lines {
    @add_line(line, if at == 0 { 17 } else { 14 })
  }
}

fn Page.add_sheet(edit self, sheet: [grid.Cell], drawing: [Html]) {
  box = grid.bounds(sheet)
  scale = artwork.scale_to_fit(box, mount_width - 2 * padding, 560)
  height = artwork.scaled_height(box, scale)
  top = @add_mount(height)
  @parts.push(artwork.centered(drawing, box, scale, page_width / 2, top + height / 2))
}

// Adds a card for stamps to lie on, with this much room inside. Returns where that room starts.
fn Page.add_mount(edit self, height: Int) -> Int {
  top = @y + 14
  @y = top + height + 2 * padding
  @parts.push("""
    <rect x="{margin}" y="{top}" width="{mount_width}" height="{@y - top}" rx="6" fill="#c9d1d9"/>

    """)
  top + padding
}

fn Page.finish(edit self, sheet_number: Str) -> Text {
  @y += 12
  @add_line("Sheet {sheet_number}", 11)
  height = @y + margin / 2
  svg: Html = """
    <svg xmlns="http://www.w3.org/2000/svg" xmlns:xlink="http://www.w3.org/1999/xlink" width="{page_width}" height="{height}" viewBox="0 0 {page_width} {height}" font-family="Georgia, Times New Roman, serif" text-anchor="middle">
    <title>{@title}</title>
    {artwork.designs()}
    <rect width="{page_width}" height="{height}" fill="#fff"/>
    {@parts}</svg>

    """
  svg.xml()
}

fn label(text: Str, font_size: Int, x: Int, baseline: Int) -> Html {
  """
    <text x="{x}" y="{baseline}" font-size="{font_size}" fill="#222a33">{text}</text>

    """
}
