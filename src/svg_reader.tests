// Reads back a page that the program has drawn. It panics at anything that it doesn't know, so that
// nothing can be drawn without the tests seeing it.
import ./grid { Cell }

const stamp_side = 60

// These widths are hundredths of the font's size. Each is the larger of DejaVu Serif's and
// Liberation Serif's, rounded up. The first is a wide font that `serif` often means, and the second
// has the widths of Times New Roman.
const capital_widths = [
  73, 74, 77, 81, 73, 70, 80, 88, 40, 41, 75, 67, 103, 88, 82, 68, 82, 76, 69, 67, 85, 73, 103, 73,
  73, 70,
]

const small_widths = [
  60, 65, 57, 65, 60, 38, 65, 65, 32, 32, 61, 32, 95, 65, 61, 65, 65, 48, 52, 41, 65, 57, 86, 57,
  57, 53,
]

fn width_of(letter: u8) -> Int {
  match letter {
    'A'..='Z' => capital_widths[letter - 'A']
    'a'..='z' => small_widths[letter - 'a']
    '0'..='9' => 64
    ' ' | ',' | '.' | '\'' => 32
    '-' | ':' => 34
    else => panic("the width of {Char(letter)} isn't known")
  }
}

// A rectangle, in the units of the page.
pub data Area { left: F64, top: F64, right: F64, bottom: F64 }

pub fn Area.grown(self, by: F64) -> Area {
  Area { left: @left - by, top: @top - by, right: @right + by, bottom: @bottom + by }
}

pub fn Area.holds(self, inner: Area) -> Bool {
  @left <= inner.left < inner.right <= @right and @top <= inner.top < inner.bottom <= @bottom
}

pub fn Area.overlaps(self, other: Area) -> Bool {
  @left < other.right and other.left < @right and @top < other.bottom and other.top < @bottom
}

pub data Stamp { cell: Cell, is_star: Bool, paper: Text, ink: Text, letter: Text? = none }

pub data Label { text: Text, area: Area }

fn Label.followed_by(self, next: Label) -> Label {
  if next.area.top < @area.bottom { panic("the lines are out of order") }
  Label {
    text: "{@text} {next.text}",
    area: Area {
      left: min(@area.left, next.area.left),
      top: @area.top,
      right: max(@area.right, next.area.right),
      bottom: next.area.bottom,
    },
  }
}

pub data Drawing {
  scale: F64,
  origin: (F64, F64),  // where the drawing's (0, 0) is on the page
  stamps: List<Stamp> = [],
  lines: List<(Cell, Cell)> = [],  // Each end is the top left corner of a cell.
  caption: Label? = none,          // the lines that follow the drawing on its mount, joined
}

// Returns the part of the page that the stamps cover.
pub fn Drawing.area(self) -> Area {
  xs = @stamps.map(stamp => stamp.cell.x).sorted()
  ys = @stamps.map(stamp => stamp.cell.y).sorted()
  side = F64(stamp_side) * @scale
  Area {
    left: @origin.0 + F64(xs[0]) * side,
    top: @origin.1 + F64(ys[0]) * side,
    right: @origin.0 + F64(xs[xs.size - 1] + 1) * side,
    bottom: @origin.1 + F64(ys[ys.size - 1] + 1) * side,
  }
}

pub data Picture {
  page: Area,
  mounts: List<Area> = [],
  drawings: List<Drawing> = [],
  labels: List<Label> = [],
}

fn attribute(element: Str, name: Str) -> Text {
  (_, some(rest)) = element.cut_text(" {name}=\"") else panic("no {name}")
  rest.cut('"').0
}

fn grid_line(digits: Str) -> Int {
  units = digits.to_int() else panic("not a number")
  if units % stamp_side != 0 { panic("{units} is off the grid") }
  units / stamp_side
}

fn read_stamp(element: Str) -> Stamp {
  Stamp {
    cell: Cell { x: grid_line(attribute(element, "x")), y: grid_line(attribute(element, "y")) },
    is_star: attribute(element, "xlink:href") == "#star",
    paper: attribute(element, "fill"),
    ink: attribute(element, "color"),
  }
}

// Reads a path such as "M120 60v60M60 120h60".
fn read_lines(path: Str) -> List<(Cell, Cell)> {
  path.split('M').list()[1..].map(stroke => {
    [x, y, length] = stroke.split_in(ascii_set(" hv")).list() else panic("not a straight line")
    from = Cell { x: grid_line(x), y: grid_line(y) }
    if stroke.has('h') {
      (from, Cell { ..from, x: from.x + grid_line(length) })
    } else {
      (from, Cell { ..from, y: from.y + grid_line(length) })
    }
  })
}

fn number(digits: Str) -> F64 { digits.to_float() else panic("not a number") }

fn read_group(element: Str) -> Drawing {
  ["translate", x, y, "scale", factor, "translate", dx, dy] = attribute(element, "transform")
      .split_in(ascii_set(" ()"))
      .filter(word => word != "")
    else panic("an unknown transform")
  scale = number(factor)
  Drawing { scale, origin: (number(x) + scale * number(dx), number(y) + scale * number(dy)) }
}

fn read_mount(element: Str) -> Area {
  left = number(attribute(element, "x"))
  top = number(attribute(element, "y"))
  right = left + number(attribute(element, "width"))
  Area { left, top, right, bottom: top + number(attribute(element, "height")) }
}

// Every text is centered on its x. Its area has a space at each end, so that two can't read as one.
fn read_label(element: Str, spacing: Str = " ") -> Label {
  text = (element.cut('>').1 else panic("no text")).cut('<').0.replace("&#39;", "'")
  x = number(attribute(element, "x"))
  baseline = number(attribute(element, "y"))
  size = number(attribute(element, "font-size"))
  half = F64("{spacing}{text}{spacing}".bytes.sum(letter => width_of(letter))) / 100.0 * size / 2.0
  Label {
    text,
    area: Area {
      left: x - half,
      top: baseline - 0.8 * size,
      right: x + half,
      bottom: baseline + 0.25 * size,
    },
  }
}

// Reads the letter or the star that's drawn on top of a stamp.
fn Stamp.add_mark(edit self, element: Str) {
  if @letter is not none { panic("a letter is hidden") }
  if attribute(element, "fill") == (if @is_star { @ink } else { @paper }) {
    panic("a mark can't be seen")
  }

  (x, y) = (@cell.x * stamp_side, @cell.y * stamp_side)
  if element.starts_with("<polygon") {
    if attribute(element, "transform") != "translate({x} {y})" { panic("a star is off its stamp") }
    @is_star = true
  } else {
    label = read_label(element, spacing: "")
    square = Area {
      left: F64(x),
      top: F64(y),
      right: F64(x + stamp_side),
      bottom: F64(y + stamp_side),
    }

    if not square.holds(label.area) { panic("a letter is off its stamp") }
    @letter = label.text
  }
}

fn read_page(head: Str) -> Area {
  view = attribute(head, "viewBox")
  ["0", "0", width, height] = view.words().list() else panic("the view isn't the page")
  shown = "{attribute(head, "width")} {attribute(head, "height")}"
  is_column =
    shown == "130mm 190mm" and (number(width) * 190.0 / 130.0 - number(height)).abs() < 1.0
  if shown != "{width} {height}" and not is_column { panic("the view isn't the page") }
  if attribute(head, "text-anchor") != "middle" { panic("the text isn't centered") }
  Area { left: 0.0, top: 0.0, right: number(width), bottom: number(height) }
}

// A viewer draws nothing for a design that it can't find.
fn check_links(svg: Str) {
  for link in svg.split_text("href=\"#").list()[1..] {
    id = link.cut('"').0
    if svg.count(" id=\"{id}\"") != 1 { panic("there isn't exactly one design called {id}") }
  }
}

pub fn read(svg: Str) -> Picture {
  check_links(svg)
  (head, some(body)) = svg.cut_text("</defs>\n") else panic("no designs")
  var picture = Picture { page: read_page(head) }, previous = ""

  // The first element is the page's white background.
  for element in body.lines()[1..] {
    tag = element.cut(' ').0
    last = picture.drawings.size - 1
    if previous == "<use" and tag is "<polygon" | "<text" {
      edit stamps = picture.drawings[last].stamps
      stamps[stamps.size - 1].add_mark(element)
      continue
    }

    match tag {
      "<g" => picture.drawings.push(read_group(element))
      "<use" => {
        if previous is not "<g" | "<use" { panic("a stamp is out of its drawing, or hides a tear") }
        picture.drawings[last].stamps.push(read_stamp(element))
      }
      "<path" => {
        if previous != "<use" { panic("the tear lines are out of their drawing") }
        if attribute(element, "stroke") == "none"
            or number(attribute(element, "stroke-width")) <= 0.0 {
          panic("the tear lines can't be seen")
        }

        picture.drawings[last].lines = read_lines(attribute(element, "d"))
      }
      "<text" => {
        label = read_label(element)
        picture.labels.push(label)
        if picture.mounts.any(mount => mount.overlaps(label.area)) {
          edit drawing = picture.drawings[last]
          drawing.caption = if drawing.caption is some(above) {
            above.followed_by(label)
          } else {
            label
          }
        }
      }
      "<rect" => picture.mounts.push(read_mount(element))
      "</g>" | "</svg>" => {}
      else => panic("{tag} is unexpected")
    }

    previous = tag
  }

  picture
}
