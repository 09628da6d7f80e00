// What the floor and the roll are both drawn with.
import ../rules/geometry { Direction, Line, Point, Rect }
import ../rules/labels { Label }
import ../rules/pattern { Pattern }

const color_count = 10

// style.css has a color for each.
pub fn color_of(label: Label) -> Int { label.shade % color_count }

pub fn rects_path(rects: [Rect]) -> Text {
  rects.map(rect => "M{rect.left} {rect.top}H{rect.right}V{rect.bottom}H{rect.left}Z").join("")
}

pub fn line_path(line: Line) -> Text { leg_path(line.start(), line.end()) }
pub fn leg_path(from: Point, to: Point) -> Text { "M{from.x} {from.y}L{to.x} {to.y}" }

// Draws its children in pixels from a point, so that they keep their size at any zoom.
pub view At(point: Point, pixel: F64, children: view(), ...g) {
  <g transform="translate({point.x} {point.y}) scale({pixel})" ...>children()</g>
}

// A field of small arrows that point with the pile, to fill a shape with.
pub view PilePattern(id: HtmlName, pile: Direction, pixel: F64) {
  <pattern
    id={id}
    width="22"
    height="22"
    patternUnits="userSpaceOnUse"
    patternTransform="scale({pixel}) rotate({Int(pile) * 90})"
  >
    <path class="pile-mark" d="M2.5 7l3-3.5 3 3.5M13.5 18l3-3.5 3 3.5"/>
  </pattern>
}

// The carpet's pattern as it lies on the roll, to fill a shape with. Its lines run on from one
// repeat to the next, so some of them cross any seam.
pub view Motif(id: HtmlName, pattern: Pattern, pixel: F64) {
  // Where the carpet doesn't vary, a tile of any size will do.
  (along, across) = (F64(tile_side(pattern.along)), F64(tile_side(pattern.across)))
  (x, y) = (along / 2.0, across / 2.0)
  lines = if pattern.across == 0 {
    "M{x} 0V{across}"
  } else if pattern.along == 0 {
    "M0 {y}H{along}"
  } else if pattern.is_half_drop {
    [diamond(x, y, x, y), diamond(0.0, across + y, x, y), diamond(along, across + y, x, y)].join("")
  } else {
    diamond(x, y, x, y)
  }

  <pattern
    id={id}
    width={along}
    height={if pattern.is_half_drop { 2.0 * across } else { across }}
    patternUnits="userSpaceOnUse"
  >
    // A repeat that's only a few pixels wide gets finer lines, or they'd darken the carpet.
    <path class="motif" stroke-width={min(1.2 * pixel, min(along, across) / 16.0)} d={lines}/>
  </pattern>
}

fn tile_side(repeat: Int) -> Int {
  if repeat == 0 { 100 } else { repeat }
}

// It has a small one in its middle, to tell it from the spaces between it and its neighbors.
fn diamond(x: F64, y: F64, half_width: F64, half_height: F64) -> Text {
  [1.0, 0.25]
    .map(scale => {
      (wide, high) = (scale * half_width, scale * half_height)
      "M{x - wide} {y}l{wide} {-high}l{wide} {high}l{-wide} {high}Z"
    })
    .join("")
}
