// Finds where one shape first fits in the carpet that's still free. It works with the shape's real
// outline, so a small piece can go in the notch of an L.
import ./geometry { Point, Rect, Span, merged, zero }
import ./pattern { Pattern, past_repeat, plain }
import ./roll { Shape }
import ./spare { Spare }

// A shape that lies along one edge of the roll may leave room for the next where the other
// wouldn't.
pub type Edge = top | bottom

fn Edge.pick(self, for_top: Int, for_bottom: Int) -> Int {
  if self == :top { for_top } else { for_bottom }
}

fn Edge.rank(self, shift: Point) -> (Int, Int) { (shift.x, @pick(shift.y, -shift.y)) }

// A shape's shift has to be whole repeats from one of `like`. There are only several if the pattern
// doesn't vary along the roll.
pub data Slots { pattern: Pattern = plain, like: List<Point> = [zero] }

// The shift that puts the shape nearest the start of the roll, and then nearest the given edge. Its
// largest rectangle has to lie in one gap, so this stays quick on a roll of thousands of pieces.
pub fn first_gap(shape: Shape, spare: Spare, slots: Slots = Slots {}, edge: Edge = :top) -> Point {
  largest = shape.rects.max_by(rect => rect.area()) else panic("a piece is never empty")
  (width, height) = (largest.width(), largest.height())
  var first: Point? = none
  for gap in spare.gaps {
    if gap.width() < width or gap.height() < height { continue }
    leeway = Rect {
      left: max(gap.left - largest.left, -shape.bounds.left),
      top: max(gap.top - largest.top, -shape.bounds.top),
      right: gap.right - largest.right,
      bottom: min(gap.bottom - largest.bottom, spare.width - shape.bounds.bottom),
    }

    if first is some(found) and found.x < leeway.left { break }
    if not slots.has_one_in(leeway) { continue }
    shift = first_in(leeway, blocked_shifts(shape, spare.taken, leeway), slots, edge) else continue
    if first is some(found) and edge.rank(found) < edge.rank(shift) { continue }
    first = shift
  }

  first else panic("the floor was divided so that each group fits the roll")
}

// The first is as close as its slots allow to the leeway's edge or to a block, so only those
// heights need trying.
fn first_in(leeway: Rect, blocks: [Rect], slots: Slots, edge: Edge) -> Point? {
  var rests = blocks.map(block => edge.pick(block.bottom, block.top))
  rests.push(edge.pick(leeway.top, leeway.bottom))
  var first: Point? = none
  for y in slots.rows_past(rests, edge) {
    if not leeway.top <= y <= leeway.bottom { continue }
    shift = slide_clear(Point { x: leeway.left, y }, blocks, slots)
    if shift.x > leeway.right { continue }
    if first is some(found) and edge.rank(found) < edge.rank(shift) { continue }
    first = shift
  }

  first
}

// A pattern leaves many gaps that are large enough but hold no slot, and this passes them quickly.
fn Slots.has_one_in(self, leeway: Rect) -> Bool {
  for like in @like {
    top_row = @pattern.next_row(like, leeway.top)
    for y in [top_row, top_row + @pattern.across] {
      if y > leeway.bottom { break }
      if @pattern.next_in_row(like, Point { x: leeway.left, y }).x <= leeway.right { return true }
    }
  }

  false
}

// The nearest row to each height, going away from the edge. In a half drop, the row after it starts
// somewhere else.
fn Slots.rows_past(self, heights: [Int], edge: Edge) -> List<Int> {
  (away, across) = (edge.pick(1, -1), @pattern.across)
  var rows = heights.filter_map(y => {
    y + away * try @like.map(like => past_repeat(away * (like.y - y), across)).min()
  })

  if @pattern.is_half_drop { rows += rows.map(y => y + away * across) }
  rows.sort()
  rows.dedup()
  rows
}

// Within the leeway, a shift that's strictly inside one of these makes an overlap. They're in order
// from the left.
fn blocked_shifts(shape: Shape, taken: [Rect], leeway: Rect) -> List<Rect> {
  var blocks = List<Rect>()
  if shape.rects.size == 1 { return blocks }
  (from, to) = (leeway.left + shape.bounds.left, leeway.right + shape.bounds.right)
  for other in taken {
    if other.right <= from or other.left >= to { continue }
    for own in shape.rects {
      block = Rect {
        left: other.left - own.right,
        top: other.top - own.bottom,
        right: other.right - own.left,
        bottom: other.bottom - own.top,
      }

      if block.overlaps(leeway) { blocks.push(block) }
    }
  }

  blocks.sorted_by(block => block.left)
}

fn slide_clear(from: Point, blocks: [Rect], slots: Slots) -> Point {
  var x = slots.pattern.next_in_row(slots.like[0], from).x
  for block in blocks {
    if block.left >= x { break }
    if block.top < from.y < block.bottom and x < block.right {
      x = slots.pattern.next_in_row(slots.like[0], Point { ..from, x: block.right }).x
    }
  }

  Point { ..from, x }
}

// The same carpet in fewer rectangles. A plain strip has one for each area that it crosses, and
// `first_gap` takes each of them against every other. Only the outline decides where a shape goes.
pub fn simplified(shape: Shape) -> Shape {
  var marks = shape.rects.flat_map(rect => [rect.left, rect.right]).sorted()
  marks.dedup()
  var rects = List<Rect>(), latest = Map<Span, Size>()
  for at in 1..marks.size {
    (left, right) = (marks[at - 1], marks[at])
    crossed = shape.rects.filter(rect => rect.along(:horizontal).has(left))
    for span in merged(crossed.map(rect => rect.along(:vertical))) {
      if latest.get(span) is some(index) and rects[index].right == left {
        rects[index].right = right
      } else {
        latest[span] = rects.size
        rects.push(Rect { left, top: span.from, right, bottom: span.to })
      }
    }
  }

  if rects.size < shape.rects.size { Shape(rects) } else { shape }
}
