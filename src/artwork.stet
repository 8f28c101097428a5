// Draws stamps and the tears between them, and scales a drawing to fit its place on a page.
import markup
import ./grid { Bounds, Cell }
import ./tears { Perforation }

// The side of a stamp, in the units that it's drawn in.
pub const side = 60

const holes_per_side = 6

pub data Tint { paper: Literal, ink: Literal }

// The stamps' designs. `fill` is the paper, and `currentColor` is the ink. Older page layout
// programs know `xlink:href` but not `href`.
pub fn designs() -> Html {
  """
    <defs>
    <g id="blank">
    <path d="{perforated_edge()}" stroke="#5d6672" stroke-width="0.5"/>
    <rect x="7" y="7" width="46" height="46" fill="none" stroke="currentColor" stroke-width="1.3"/>
    </g>
    <g id="ship">
    <use xlink:href="#blank"/>
    <g fill="none" stroke="currentColor" stroke-width="0.9" stroke-linejoin="round">
    <rect x="9.5" y="9.5" width="41" height="41" stroke-width="0.4"/>
    <path d="M30 38V14l6 2-6 2M28 19q-3 9-10 16h10zM32 20q8 6 9 15h-9q2-8 0-15z"/>
    <path d="M17 38h26l-5 5h-17z" fill="currentColor"/>
    <path d="M12 46q3-3 6 0t6 0 6 0 6 0 6 0 6 0"/>
    </g>
    </g>
    <g id="star">
    <use xlink:href="#blank"/>
    <rect x="9.5" y="9.5" width="41" height="41" fill="currentColor"/>
    <path d="M30 14l4.2 12.2 12.9.2-10.3 7.8 3.8 12.4L30 39.2l-10.6 7.4 3.8-12.4-10.3-7.8 12.9-.2z"/>
    </g>
    </defs>
    """
}

// Returns the outline of a stamp, which has half of each hole along its sides, and a quarter of the
// hole at each corner.
fn perforated_edge() -> Text {
  radius = 2
  tooth = side / holes_per_side - 2 * radius
  var path = "M{radius} 0"
  for (dx, dy) in [(1, 0), (0, 1), (-1, 0), (0, -1)] {
    for hole in 1..=holes_per_side {
      (across, down) = if hole < holes_per_side { (2 * dx, 2 * dy) } else { (dx - dy, dy + dx) }
      path += "l{tooth * dx} {tooth * dy}a{radius} {radius} 0 0 0 {radius * across} {radius * down}"
    }
  }

  "{path}z"
}

pub fn stamp(cell: Cell, is_star: Bool, tint: Tint) -> Html {
  design: Literal = if is_star { "star" } else { "ship" }
  """
    <use xlink:href="#{design}" x="{cell.x * side}" y="{cell.y * side}" fill="{tint.paper}" color="{tint.ink}"/>

    """
}

// The letter takes the ship's place, or goes inside a fat star, to be read when it's small and
// gray.
pub fn lettered_stamp(cell: Cell, is_star: Bool, tint: Tint, letter: Char) -> Html {
  (x, y) = (cell.x * side, cell.y * side)
  face: Html = if is_star {
    """
      <polygon transform="translate({x} {y})" points="30,3 40,18 57,23 46,37 47,55 30,49 13,55 14,37 3,23 20,18" fill="{tint.ink}"/>
      <text x="{x + 30}" y="{y + 41}" font-size="27" font-weight="bold" fill="#fff">{letter}</text>
      """
  } else {
    """
      <text x="{x + 30}" y="{y + 43}" font-size="36" fill="#222a33">{letter}</text>
      """
  }

  """
    <use xlink:href="#blank" x="{x}" y="{y}" fill="{tint.paper}" color="{tint.ink}"/>
    {face}

    """
}

// A heavy line shows the tears even when the tints are printed in gray.
pub fn tear_lines(torn: [Perforation]) -> Html {
  strokes = torn.map(tear => {
    direction = match tear.side {
      :left => "v"
      :top => "h"
    }

    "M{tear.cell.x * side} {tear.cell.y * side}{direction}{side}"
  })

  """
    <path d="{strokes.join("")}" fill="none" stroke="#222a33" stroke-width="5" stroke-linecap="round"/>

    """
}

// Returns the largest scale at which a shape fits a space, without making its stamps look huge.
pub fn scale_to_fit(box: Bounds, width: Int, height: Int) -> F64 {
  min(min(F64(width) / F64(box.width * side), F64(height) / F64(box.height * side)), 1.4)
}

pub fn scaled_height(box: Bounds, scale: F64) -> Int {
  (F64(box.height * side) * scale).ceil().to_int() else panic("a scale is finite")
}

// Places the drawing of a shape with its middle at (x, y) on the page.
pub fn centered(drawing: [Html], box: Bounds, scale: F64, x: Int, y: Int) -> Html {
  middle_x = box.left * side + box.width * side / 2
  middle_y = box.top * side + box.height * side / 2
  """
    <g transform="translate({x} {y}) scale({scale.to_fixed(4)}) translate({-middle_x} {-middle_y})">
    {drawing}</g>

    """
}
