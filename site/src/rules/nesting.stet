// Looks for a short way to lay shapes on the roll, by trying them in one queue after another. This
// only proposes, and `Roll.lay` decides.
import random
import ./first_fit { Edge, Slots, first_gap, simplified }
import ./geometry { Point, Rect, zero }
import ./pattern { Pattern, past_repeat, plain }
import ./roll { Shape }
import ./spare { Spare }

// At this effort, the search adds up to about ten milliseconds in a browser.
const effort = 70_000
const most_tries = 100

// Laying a rectangle takes some work even on an empty roll, which is reckoned as this many
// comparisons. Without it, a small job's tries would be counted as cheaper than they are.
const overhead_a_rect = 20

// No one order is best for every job, so each is tried.
type Order = longest_first | widest_first | largest_first

// The first piece of a group fixes the rows that the rest can use. Its first gap may leave them
// poor ones, so rows that come close to each edge of the roll are tried too.
type Rows = any_that_fit | by_top_edge | by_bottom_edge

// A layout is made from a queue of these, by putting each shape in its first gap.
data Entry { shape: Size, rows: Rows = :any_that_fit, edge: Edge = :top }

data Layout { shifts: List<Point>, length: Int }
data Attempt { queue: List<Entry>, layout: Layout }

// The shortest layout from the usual queues, and the shortest that was found in any way.
data Found { usual: Layout, best: Layout }

// Shapes in one group have to be slid whole repeats apart. One that's alone isn't listed.
pub data Ties { pattern: Pattern = plain, groups: Map<Size, Size> = Map() }

pub fn Ties.of(pattern: Pattern, groups: [Size]) -> Ties {
  var ties = Ties { pattern }
  for shape, group in groups {
    if group != shape { (ties.groups[shape], ties.groups[group]) = (group, group) }
  }

  ties
}

// Returns how far to slide each shape. The job is also nested as it looks from the roll's other
// end, and that layout turned back. With this, opposite piles take the same length, as they should.
// A pattern's repeats are the same from either end.
pub fn nest(shapes: [Shape], width: Int, ties: Ties = Ties {}) -> List<Point> {
  simple = shapes.map(simplified)
  tries = tries_for(simple)
  forward = search(simple, width, ties, tries)
  backward = search(simple.map(shape => shape.turned_east(:west)), width, ties, tries)
  usual = shorter(forward.usual, backward.usual.turned_back(width))
  best = shorter(forward.best, backward.best.turned_back(width))

  // The usual layout has like pieces together, which is worth a few inches of a long roll.
  least_saving = min(usual.length / 100, width / 24)
  if usual.length - best.length >= max(least_saving, 1) { best.shifts } else { usual.shifts }
}

fn shorter(one: Layout, other: Layout) -> Layout {
  if other.length < one.length { other } else { one }
}

fn Layout.turned_back(self, width: Int) -> Layout {
  far_corner = Point { x: @length, y: width }
  Layout { ..self, shifts: @shifts.map(shift => far_corner.minus(shift)) }
}

// Each try is a whole layout, in which every rectangle is compared with about as many gaps as there
// are rectangles. So a larger job gets fewer tries, and still follows a drag.
fn tries_for(shapes: [Shape]) -> Int {
  if shapes.size < 2 { return 0 }
  rects = shapes.sum(shape => shape.rects.size)
  min(most_tries, effort / (rects * (rects + overhead_a_rect)))
}

// Tries the usual queues, then each order against the other edge, and then changes to the best. A
// change that's no worse is kept, since it may lead to one that's better.
fn search(shapes: [Shape], width: Int, ties: Ties, tries: Int) -> Found {
  sorted = Order.all.map(order => queue_in(order, shapes))
  flipped = sorted.map(it => it.map(entry => Entry { ..entry, edge: :bottom }))
  usual = shortest_of(usual_queues(sorted, shapes, ties), shapes, width, ties)
  other = shortest_of(flipped, shapes, width, ties)
  start = if other.layout.length < usual.layout.length { other } else { usual }
  var queue = start.queue, best = start.layout

  // The seed is fixed, so a plan always gives the same order.
  var dice = random.new(1)
  for _ in 0..tries {
    changed = shaken(queue, edit dice)
    layout = lay_in_order(shapes, width, ties, changed)
    if layout.length <= best.length { queue = changed }
    if layout.length < best.length { best = layout }
  }

  Found { usual: usual.layout, best }
}

// At a tie, it's the earlier queue.
fn shortest_of(queues: [List<Entry>], shapes: [Shape], width: Int, ties: Ties) -> Attempt {
  attempts =
    queues.map(queue => Attempt { queue, layout: lay_in_order(shapes, width, ties, queue) })
  attempts.min_by(attempt => attempt.layout.length) else panic("there's always an order")
}

fn queue_in(order: Order, shapes: [Shape]) -> List<Entry> {
  List
    .filled_by(shapes.size, shape => Entry { shape })
    .sorted_by(entry => rank(shapes[entry.shape].bounds, order))
}

// The sorted queues, and the variations on them that a pattern calls for.
fn usual_queues(sorted: [List<Entry>], shapes: [Shape], ties: Ties) -> List<List<Entry>> {
  has_rows = ties.pattern.across > 0 and not ties.groups.is_empty()
  var queues = Rows.all
    .filter(rows => has_rows or rows == :any_that_fit)
    .flat_map(rows => sorted.map(queue => queue.map(entry => Entry { ..entry, rows })))
  if Set.of(ties.groups.values()).size > 1 {
    queues += queues.map(queue => in_turns(queue, shapes, ties))
  }

  queues
}

// Moves up to three shapes to other places in the queue, and has each laid in any way.
fn shaken(take queue: List<Entry>, edit dice: random.Rng) -> List<Entry> {
  for _ in 0..=dice.below(3) {
    shape = queue.remove(dice.below(queue.size)).shape
    entry = Entry { shape, rows: Rows.all[dice.below(3)], edge: Edge.all[dice.below(2)] }
    queue.insert(dice.below(queue.size + 1), entry)
  }

  queue
}

fn rank(bounds: Rect, order: Order) -> (Int, Int) {
  match order {
    :longest_first => (-bounds.width(), -bounds.height())
    :widest_first => (-bounds.height(), -bounds.width())
    :largest_first => (-bounds.area(), -bounds.width())
  }
}

// Two steps of one flight have to be whole repeats apart, but the next flight's can go in between.
// So the groups take turns at laying their small shapes, smallest first, once the large are laid.
fn in_turns(queue: [Entry], shapes: [Shape], ties: Ties) -> List<Entry> {
  median_area = shapes.map(shape => shape.bounds.area()).sorted()[shapes.size / 2]
  var turns = List.filled(shapes.size, 0), counts = Map<Size, Int>()
  for entry in reverse queue {
    if shapes[entry.shape].bounds.area() > 2 * median_area { continue }
    edit count = counts.get_or_insert(ties.groups.get(entry.shape) else entry.shape, 0)
    count += 1
    turns[entry.shape] = count
  }

  queue.sorted_by(entry => turns[entry.shape])
}

fn lay_in_order(shapes: [Shape], width: Int, ties: Ties, queue: [Entry]) -> Layout {
  var layout = Layout { shifts: List.filled(shapes.size, zero), length: 0 }
  var spare = Spare(width), first_shifts = Map<Size?, Point>()
  for entry in queue {
    index = entry.shape
    group = ties.groups.get(index)
    slots = if group is none {
      Slots {}
    } else if first_shifts.get(group) is some(first) {
      Slots { pattern: ties.pattern, like: [first] }
    } else {
      first_slots(index, shapes, width, ties, entry.rows)
    }

    shift = first_gap(shapes[index], spare, slots: slots, edge: entry.edge)
    _ = first_shifts.get_or_insert(group, shift)
    for rect in shapes[index].rects { spare.cut_out(rect.moved(shift)) }
    layout.shifts[index] = shift
    layout.length = max(layout.length, shapes[index].bounds.right + shift.x)
  }

  layout
}

// The first of a group to be laid can start anywhere along the roll, but only in a row that leaves
// room across it for each of the rest.
fn first_slots(first: Size, shapes: [Shape], width: Int, ties: Ties, rows: Rows) -> Slots {
  (pattern, bounds) = (Pattern { across: ties.pattern.across }, shapes[first].bounds)
  var like = List.filled_by(max(pattern.across, 1), y => Point { x: 0, y })
  for member, group in ties.groups {
    if group == ties.groups[first] {
      like.retain(row => shapes[member].fits_across(width, pattern, row))
    }
  }

  if rows != :any_that_fit {
    like.sort_by(row => {
      margin = if rows == :by_top_edge { row.y + bounds.top } else { width - row.y - bounds.bottom }
      past_repeat(margin, pattern.across)
    })

    like.truncate(1)
  }

  Slots { pattern, like }
}
