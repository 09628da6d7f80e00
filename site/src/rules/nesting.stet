// Looks for a short way to lay shapes on the roll. It works with their real outlines, so a small
// piece can go in the notch of an L. This only proposes, and `Roll.lay` decides.
import ./geometry { Point, Rect, Span, merged, zero }
import ./pattern { Pattern, past_repeat, plain }
import ./roll { Shape }
import ./spare { Spare }

// No one order is best for every job, so each is tried.
type Order = longest_first | widest_first | largest_first

// The first piece of a group fixes the rows that the rest can use. Its first gap may leave them
// poor ones, so rows that come close to each edge of the roll are tried too.
type Rows = any_that_fit | by_top_edge | by_bottom_edge

data Attempt { order: Order, rows: Rows, takes_turns: Bool = false }

data Layout { shifts: List<Point>, length: Int }

// Shapes in one group have to be slid whole repeats apart. One that's alone isn't listed.
pub data Ties { pattern: Pattern = plain, groups: Map<Size, Size> = Map() }

pub fn Ties.of(pattern: Pattern, groups: [Size]) -> Ties {
  var ties = Ties { pattern }
  for shape, group in groups {
    if group != shape { (ties.groups[shape], ties.groups[group]) = (group, group) }
  }

  ties
}

// A shape's shift has to be whole repeats from one of `like`. There are only several if the pattern
// doesn't vary along the roll.
data Slots { pattern: Pattern = plain, like: List<Point> = [zero] }

// Returns how far to slide each shape.
pub fn nest(shapes: [Shape], width: Int, ties: Ties = Ties {}) -> List<Point> {
  shortest_layout(shapes.map(simplified), width, ties: ties).shifts
}

// The same carpet in fewer rectangles. A plain strip has one for each area that it crosses, and the
// search takes each of them against every other. Only the outline decides where a shape goes.
fn simplified(shape: Shape) -> Shape {
  var marks = shape.rects.flat_map(rect => [rect.left, rect.right]).sorted()
  marks.dedup()
  var rects = List<Rect>(), latest = Map<Span, Size>()
  for at in 1..marks.size {
    (left, right) = (marks[at - 1], marks[at])
    crossed = shape.rects.filter(rect => rect.along(:horizontal).has(left))
    for span in merged(crossed.map(rect => rect.along(:vertical))) {
      if latest.get(span) is some(index) and rects[index].right == left {
        rects[index].right = right
      } else {
        latest[span] = rects.size
        rects.push(Rect { left, top: span.from, right, bottom: span.to })
      }
    }
  }

  if rects.size < shape.rects.size { Shape(rects) } else { shape }
}

fn shortest_layout(shapes: [Shape], width: Int, ties: Ties = Ties {}) -> Layout {
  has_rows = ties.pattern.across > 0 and not ties.groups.is_empty()
  var attempts = Rows.all
    .filter(rows => has_rows or rows == :any_that_fit)
    .flat_map(rows => Order.all.map(order => Attempt { order, rows }))
  if Set.of(ties.groups.values()).size > 1 {
    attempts += attempts.map(attempt => Attempt { ..attempt, takes_turns: true })
  }

  forward = attempts.map(attempt => lay_in_order(shapes, width, ties, attempt))
  backward = attempts.map(attempt => lay_from_far_end(shapes, width, ties, attempt))
  (forward + backward).min_by(layout => layout.length) else panic("there's always an order")
}

fn rank(bounds: Rect, order: Order) -> (Int, Int) {
  match order {
    :longest_first => (-bounds.width(), -bounds.height())
    :widest_first => (-bounds.height(), -bounds.width())
    :largest_first => (-bounds.area(), -bounds.width())
  }
}

// Two steps of one flight have to be whole repeats apart, but the next flight's can go in between.
// So the groups take turns at laying their small shapes, smallest first, once the large are laid.
fn in_turns(queue: [Size], shapes: [Shape], ties: Ties) -> List<Size> {
  usual = shapes.map(shape => shape.bounds.area()).sorted()[shapes.size / 2]
  var turns = List.filled(shapes.size, 0), counts = Map<Size, Int>()
  for index in reverse queue {
    if shapes[index].bounds.area() > 2 * usual { continue }
    edit count = counts.get_or_insert(ties.groups.get(index) else index, 0)
    count += 1
    turns[index] = count
  }

  queue.sorted_by(index => turns[index])
}

fn lay_in_order(shapes: [Shape], width: Int, ties: Ties, attempt: Attempt) -> Layout {
  Attempt { order, rows, takes_turns } = attempt
  var queue = List
    .filled_by(shapes.size, index => Size(index))
    .sorted_by(index => rank(shapes[index].bounds, order))
  if takes_turns { queue = in_turns(queue, shapes, ties) }
  var layout = Layout { shifts: List.filled(shapes.size, zero), length: 0 }
  var spare = Spare(width), first_shifts = Map<Size?, Point>()
  for index in queue {
    group = ties.groups.get(index)
    slots = if group is none {
      Slots {}
    } else if first_shifts.get(group) is some(first) {
      Slots { pattern: ties.pattern, like: [first] }
    } else {
      first_slots(index, shapes, width, ties, rows)
    }

    shift = first_gap(shapes[index], spare, slots: slots)
    _ = first_shifts.get_or_insert(group, shift)
    for rect in shapes[index].rects { spare.cut_out(rect.moved(shift)) }
    layout.shifts[index] = shift
    layout.length = max(layout.length, shapes[index].bounds.right + shift.x)
  }

  layout
}

// The first of a group to be laid can start anywhere along the roll, but only in a row that leaves
// room across it for each of the rest.
fn first_slots(first: Size, shapes: [Shape], width: Int, ties: Ties, rows: Rows) -> Slots {
  (pattern, bounds) = (Pattern { across: ties.pattern.across }, shapes[first].bounds)
  var like = List.filled_by(max(pattern.across, 1), y => Point { x: 0, y })
  for member, group in ties.groups {
    if group == ties.groups[first] {
      like.retain(row => shapes[member].fits_across(width, pattern, row))
    }
  }

  if rows != :any_that_fit {
    like.sort_by(row => {
      margin = if rows == :by_top_edge { row.y + bounds.top } else { width - row.y - bounds.bottom }
      past_repeat(margin, pattern.across)
    })

    like.truncate(1)
  }

  Slots { pattern, like }
}

// Nests the job as it looks from the roll's other end, and then turns the whole layout back. With
// this, opposite piles take the same length, as they should. A pattern's repeats are the same from
// either end.
fn lay_from_far_end(shapes: [Shape], width: Int, ties: Ties, attempt: Attempt) -> Layout {
  layout = lay_in_order(shapes.map(shape => shape.turned_east(:west)), width, ties, attempt)
  far_corner = Point { x: layout.length, y: width }
  Layout { ..layout, shifts: layout.shifts.map(shift => far_corner.minus(shift)) }
}

// The shift that puts the shape nearest the start of the roll, and then nearest its top edge. There
// it's as close as its slots allow to that edge or under another shape, so only those heights need
// trying.
fn first_gap(shape: Shape, spare: Spare, slots: Slots = Slots {}) -> Point {
  largest = shape.rects.max_by(rect => rect.area()) else panic("a piece is never empty")
  soonest = first_gap_for_rect(largest, spare, slots)
  if shape.rects.size == 1 { return soonest }

  start = Point { x: max(soonest.x, -shape.bounds.left), y: -shape.bounds.top }
  lowest = spare.width - shape.bounds.bottom
  blocks =
    blocked_shifts(shape, spare.taken.filter(rect => rect.right > start.x + shape.bounds.left))
  var rests = blocks.map(block => block.bottom).filter(y => start.y < y <= lowest).sorted()
  rests.dedup()

  slots.rows_under([start.y] + rests)
      .filter(y => y <= lowest)
      .map(y => slide_clear(Point { ..start, y }, blocks, slots))
      .min_by(shift => shift.x)
    else panic("the floor was divided so that each group fits the roll")
}

// A rectangle has to lie in one gap, so this stays quick on a roll of thousands of pieces.
fn first_gap_for_rect(rect: Rect, spare: Spare, slots: Slots) -> Point {
  (width, height) = (rect.width(), rect.height())
  var first: Point? = none
  for gap in spare.gaps {
    if gap.width() < width or gap.height() < height { continue }
    x = gap.left - rect.left
    if first is some(found) and found.x < x { continue }
    for y in slots.rows_under([gap.top - rect.top]) {
      shift = slots.pattern.next_in_row(slots.like[0], Point { x, y })
      is_sooner = if first is some(found) { (shift.x, y) < (found.x, found.y) } else { true }
      if is_sooner and gap.holds(rect.moved(shift)) { first = shift }
    }
  }

  first else panic("the floor was divided so that each group fits the roll")
}

// The nearest row to each height. In a half drop, the row after it starts somewhere else.
fn Slots.rows_under(self, heights: [Int]) -> List<Int> {
  var rows = heights.filter_map(y => @like.map(like => @pattern.next_row(like, y)).min())
  if @pattern.is_half_drop { rows += rows.map(y => y + @pattern.across) }
  rows.sort()
  rows.dedup()
  rows
}

// A shift that's strictly inside one of these makes an overlap. They're in order from the left.
fn blocked_shifts(shape: Shape, taken: [Rect]) -> List<Rect> {
  var blocks = List<Rect>()
  for other in taken {
    for own in shape.rects {
      blocks.push(Rect {
        left: other.left - own.right,
        top: other.top - own.bottom,
        right: other.right - own.left,
        bottom: other.bottom - own.top,
      })
    }
  }

  blocks.sorted_by(block => block.left)
}

fn slide_clear(from: Point, blocks: [Rect], slots: Slots) -> Point {
  var x = slots.pattern.next_in_row(slots.like[0], from).x
  for block in blocks {
    if block.left >= x { break }
    if block.top < from.y < block.bottom and x < block.right {
      x = slots.pattern.next_in_row(slots.like[0], Point { ..from, x: block.right }).x
    }
  }

  Point { ..from, x }
}
