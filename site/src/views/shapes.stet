// What the floor and the roll are both drawn with.
import ../rules/geometry { Direction, Line, Point, Rect }
import ../rules/labels { Label }

const color_count = 10

// style.css has a color for each.
pub fn color_of(label: Label) -> Int { label.shade % color_count }

pub fn rects_path(rects: [Rect]) -> Text {
  rects.map(rect => "M{rect.left} {rect.top}H{rect.right}V{rect.bottom}H{rect.left}Z").join("")
}

pub fn line_path(line: Line) -> Text { leg_path(line.start(), line.end()) }
pub fn leg_path(from: Point, to: Point) -> Text { "M{from.x} {from.y}L{to.x} {to.y}" }

// Draws its children in pixels from a point, so that they keep their size at any zoom.
pub view At(point: Point, pixel: F64, children: view(), ...g) {
  <g transform="translate({point.x} {point.y}) scale({pixel})" ...>children()</g>
}

// A field of small arrows that point with the pile, to fill a shape with.
pub view PilePattern(id: HtmlName, pile: Direction, pixel: F64) {
  <pattern
    id={id}
    width="22"
    height="22"
    patternUnits="userSpaceOnUse"
    patternTransform="scale({pixel}) rotate({Int(pile) * 90})"
  >
    <path class="pile-mark" d="M2.5 7l3-3.5 3 3.5M13.5 18l3-3.5 3 3.5"/>
  </pattern>
}
