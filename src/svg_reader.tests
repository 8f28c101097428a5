// Reads back a page that the program has drawn. It panics at anything that it doesn't know, so that
// nothing can be drawn without the tests seeing it.
import ./grid { Cell }

const stamp_side = 60

pub data Stamp { cell: Cell, is_star: Bool, paper: Text, ink: Text }

pub data Drawing {
  stamps: List<Stamp> = [],
  lines: List<(Cell, Cell)> = [],  // Each end is the top left corner of a cell.
  caption: Text = "",              // the text that comes straight after the drawing
}

pub data Picture { drawings: List<Drawing> = [] }

fn attribute(element: Str, name: Str) -> Text {
  (_, some(rest)) = element.cut_text(" {name}=\"") else panic("no {name}")
  rest.cut('"').0
}

fn grid_line(digits: Str) -> Int {
  units = digits.to_int() else panic("not a number")
  if units % stamp_side != 0 { panic("{units} is off the grid") }
  units / stamp_side
}

fn read_stamp(element: Str) -> Stamp {
  Stamp {
    cell: Cell { x: grid_line(attribute(element, "x")), y: grid_line(attribute(element, "y")) },
    is_star: attribute(element, "xlink:href") == "#star",
    paper: attribute(element, "fill"),
    ink: attribute(element, "color"),
  }
}

// Reads a path such as "M120 60v60M60 120h60".
fn read_lines(path: Str) -> List<(Cell, Cell)> {
  path.split('M').list()[1..].map(stroke => {
    [x, y, length] = stroke.split_in(ascii_set(" hv")).list() else panic("not a straight line")
    from = Cell { x: grid_line(x), y: grid_line(y) }
    if stroke.has('h') {
      (from, Cell { ..from, x: from.x + grid_line(length) })
    } else {
      (from, Cell { ..from, y: from.y + grid_line(length) })
    }
  })
}

fn content(element: Str) -> Text { (element.cut('>').1 else panic("no content")).cut('<').0 }

pub fn read(svg: Str) -> Picture {
  (_, some(body)) = svg.cut_text("</defs>\n") else panic("no designs")
  var picture = Picture {}, drawing = Drawing {}, previous = ""
  for element in body.lines() {
    tag = element.cut(' ').0
    match tag {
      "<g" => drawing = Drawing {}
      "<use" => {
        if previous == "<path" { panic("a stamp hides the tear lines") }
        drawing.stamps.push(read_stamp(element))
      }
      "<path" => drawing.lines.append(read_lines(attribute(element, "d")))
      "</g>" => picture.drawings.push(drawing)
      "<text" => if previous == "</g>" {
        picture.drawings[picture.drawings.size - 1].caption = content(element)
      }
      "<rect" | "</svg>" => {}
      else => panic("{tag} is unexpected")
    }

    previous = tag
  }

  picture
}
