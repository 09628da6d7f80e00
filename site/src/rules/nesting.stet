// Looks for a short way to lay shapes on the roll. It works with their real outlines, so a small
// piece can go in the notch of an L. This only proposes, and `Roll.lay` decides.
import ./geometry { Point, Rect, Span, merged }
import ./roll { Shape }

// No one order is best for every job, so each is tried.
type Order = longest_first | widest_first | largest_first

data Layout { shifts: List<Point>, length: Int }

// Returns how far to slide each shape. The search slows down sharply with size, so a job of many
// hundreds of pieces is dealt into batches, which follow each other on the roll.
pub fn nest(shapes: [Shape], width: Int, batch_size: Int = 250) -> List<Point> {
  batch_count = shapes.size.ceil_div(batch_size)
  var shifts = List.filled(shapes.size, Point { x: 0, y: 0 }), start = 0
  for batch in 0..batch_count {
    dealt =
      List.filled_by((shapes.size - batch).ceil_div(batch_count), at => batch + at * batch_count)
    layout = shortest_layout(dealt.map(index => simplified(shapes[index])), width)
    for at, index in dealt {
      shifts[index] = layout.shifts[at].plus(Point { x: start, y: 0 })
    }

    start += layout.length
  }

  shifts
}

// The same carpet in fewer rectangles. A plain strip has one for each area that it crosses, and the
// search takes each of them against every other. Only the outline decides where a shape goes.
fn simplified(shape: Shape) -> Shape {
  var marks = shape.rects.flat_map(rect => [rect.left, rect.right]).sorted()
  marks.dedup()
  var rects = List<Rect>(), latest = Map<Span, Size>()
  for at in 1..marks.size {
    (left, right) = (marks[at - 1], marks[at])
    crossed = shape.rects.filter(rect => rect.along(:horizontal).has(left))
    for span in merged(crossed.map(rect => rect.along(:vertical))) {
      if latest.get(span) is some(index) and rects[index].right == left {
        rects[index].right = right
      } else {
        latest[span] = rects.size
        rects.push(Rect { left, top: span.from, right, bottom: span.to })
      }
    }
  }

  if rects.size < shape.rects.size { Shape(rects) } else { shape }
}

fn shortest_layout(shapes: [Shape], width: Int) -> Layout {
  forward = Order.all.map(order => lay_in_order(shapes, width, order))
  backward = Order.all.map(order => lay_from_far_end(shapes, width, order))
  (forward + backward).min_by(layout => layout.length) else panic("there's always an order")
}

fn rank(bounds: Rect, order: Order) -> (Int, Int) {
  match order {
    :longest_first => (-bounds.width(), -bounds.height())
    :widest_first => (-bounds.height(), -bounds.width())
    :largest_first => (-bounds.area(), -bounds.width())
  }
}

fn lay_in_order(shapes: [Shape], width: Int, order: Order) -> Layout {
  queue = List
    .filled_by(shapes.size, index => index)
    .sorted_by(index => rank(shapes[index].bounds, order))
  var layout = Layout { shifts: List.filled(shapes.size, Point { x: 0, y: 0 }), length: 0 }
  var taken = List<Rect>()
  for index in queue {
    shift = first_gap(shapes[index], taken, width)
    laid = shapes[index].moved(shift)
    taken.extend(laid.rects)
    layout.shifts[index] = shift
    layout.length = max(layout.length, laid.bounds.right)
  }

  layout
}

// Nests the job as it looks from the roll's other end, and then turns the whole layout back. With
// this, opposite piles take the same length, as they should.
fn lay_from_far_end(shapes: [Shape], width: Int, order: Order) -> Layout {
  layout = lay_in_order(shapes.map(shape => shape.turned_east(:west)), width, order)
  far_corner = Point { x: layout.length, y: width }
  Layout { ..layout, shifts: layout.shifts.map(shift => far_corner.minus(shift)) }
}

// The shift that puts the shape nearest the start of the roll, and then nearest its top edge. There
// it rests against that edge or under another shape, so only those heights need trying.
fn first_gap(shape: Shape, taken: [Rect], width: Int) -> Point {
  start = Point { x: -shape.bounds.left, y: -shape.bounds.top }
  lowest = width - shape.bounds.bottom
  blocks = blocked_shifts(shape, taken)
  var heights = blocks.map(block => block.bottom).filter(y => start.y < y <= lowest).sorted()
  heights.dedup()

  var best = slide_clear(start, blocks)
  for y in heights {
    found = slide_clear(Point { ..start, y }, blocks)
    if found.x < best.x { best = found }
  }

  best
}

// A shift that's strictly inside one of these makes an overlap. They're in order from the left.
fn blocked_shifts(shape: Shape, taken: [Rect]) -> List<Rect> {
  var blocks = List<Rect>()
  for other in taken {
    for own in shape.rects {
      blocks.push(Rect {
        left: other.left - own.right,
        top: other.top - own.bottom,
        right: other.right - own.left,
        bottom: other.bottom - own.top,
      })
    }
  }

  blocks.sorted_by(block => block.left)
}

fn slide_clear(from: Point, blocks: [Rect]) -> Point {
  var x = from.x
  for block in blocks {
    if block.left >= x { break }
    if block.top < from.y < block.bottom { x = max(x, block.right) }
  }

  Point { ..from, x }
}
