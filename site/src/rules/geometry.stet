// Points, rectangles and lines, in whole inches or centimeters. As on a screen, y grows downward.
import json { Json }

pub type Axis = horizontal | vertical
pub Axis is Json

pub table Direction | axis: Axis  | label: Str {
  north             | :vertical   | "North"
  east              | :horizontal | "East"
  south             | :vertical   | "South"
  west              | :horizontal | "West"
}

pub Direction is Json

pub fn Direction.opposite(self) -> Direction { Direction.all[(Int(self) + 2) % 4] }
pub fn Direction.turned_right(self) -> Direction { Direction.all[(Int(self) + 1) % 4] }

pub fn Axis.other(self) -> Axis {
  if self == :horizontal { :vertical } else { :horizontal }
}

pub data Point { x: Int, y: Int }
pub Point is Json

pub const zero = Point { x: 0, y: 0 }

// The point that is `along` the axis and `across` it.
pub fn Point.on(axis: Axis, along: Int, across: Int) -> Point {
  if axis == :horizontal { Point { x: along, y: across } } else { Point { x: across, y: along } }
}

pub fn Point.along(self, axis: Axis) -> Int {
  if axis == :horizontal { @x } else { @y }
}

pub fn Point.across(self, axis: Axis) -> Int { @along(axis.other()) }
pub fn Point.plus(self, by: Point) -> Point { Point { x: @x + by.x, y: @y + by.y } }
pub fn Point.minus(self, by: Point) -> Point { Point { x: @x - by.x, y: @y - by.y } }

// Turns the point about the origin, as `Rect.turned_east` does.
pub fn Point.turned_east(self, direction: Direction) -> Point {
  turned = Rect.between(self, self).turned_east(direction)
  Point { x: turned.left, y: turned.top }
}

// The distance along the grid, which is enough to tell which thing is nearest.
pub fn Point.distance_to(self, other: Point) -> Int { (@x - other.x).abs() + (@y - other.y).abs() }

// A stretch of one axis. It's empty unless `from` is below `to`.
pub data Span { from: Int, to: Int }

pub fn Span.length(self) -> Int { @to - @from }
pub fn Span.middle(self) -> Int { (@from + @to).floor_div(2) }
pub fn Span.has(self, at: Int) -> Bool { @from <= at < @to }
pub fn Span.surrounds(self, at: Int) -> Bool { @from < at < @to }
pub fn Span.overlaps(self, other: Span) -> Bool { @from < other.to and other.from < @to }

pub fn Span.shared_with(self, other: Span) -> Span {
  Span { from: max(@from, other.from), to: min(@to, other.to) }
}

pub spec fn lies_in(spans: [Span], at: Int) -> Bool {
  any span in spans { span.has(at) }
}

// Each span ends before the next begins.
pub spec fn are_separate(spans: [Span]) -> Bool {
  every later in 0..spans.size {
    every earlier in 0..later {
      spans[earlier].to < spans[later].from and spans[earlier].from <= spans[later].from
    }
  }
}

// Joins the spans that touch or overlap, and puts them in order.
pub fn merged(spans: [Span]) -> List<Span> {
  claim every at: Int { lies_in(result, at) == lies_in(spans, at) }
  claim are_separate(result)
  claim every run in result {
    any span in spans { span.from == run.from and span.to <= run.to }
  }

  claim every run in result {
    any span in spans { span.to == run.to }
  }

  var runs = List<Span>()
  in_order = spans.sorted_by(span => span.from)
  for done, span in in_order {
    invariant every at: Int { lies_in(runs, at) == lies_in(in_order[..done], at) }
    invariant every run in runs {
      any other in in_order[..done] { other.from == run.from and other.to <= run.to }
    }

    if runs.last() is some(last) and span.from <= last.to {
      runs[runs.size - 1].to = max(last.to, span.to)
    } else {
      runs.push(span)
    }
  }

  runs
}

// A piece of a horizontal or vertical line. A vertical one lies at x = `at`.
pub data Line { axis: Axis, at: Int, span: Span }

pub fn Line.start(self) -> Point { Point.on(@axis, @span.from, @at) }
pub fn Line.end(self) -> Point { Point.on(@axis, @span.to, @at) }
pub fn Line.middle(self) -> Point { Point.on(@axis, @span.middle(), @at) }
pub fn Line.rect(self) -> Rect { Rect.between(@start(), @end()) }

pub fn Line.moved(self, by: Point) -> Line {
  span = Span { from: @span.from + by.along(@axis), to: @span.to + by.along(@axis) }
  Line { axis: @axis, at: @at + by.across(@axis), span }
}

pub fn Line.overlaps(self, other: Line) -> Bool {
  @axis == other.axis and @at == other.at and @span.overlaps(other.span)
}

pub fn Line.holds(self, inner: Line) -> Bool {
  @axis == inner.axis and @at == inner.at and @span.shared_with(inner.span) == inner.span
}

pub data Rect { left: Int, top: Int, right: Int, bottom: Int }
pub Rect is Json

pub fn Rect.between(a: Point, b: Point) -> Rect {
  Rect { left: min(a.x, b.x), top: min(a.y, b.y), right: max(a.x, b.x), bottom: max(a.y, b.y) }
}

pub fn Rect.width(self) -> Int { @right - @left }
pub fn Rect.height(self) -> Int { @bottom - @top }
pub fn Rect.area(self) -> Int { @width() * @height() }

pub fn Rect.middle(self) -> Point {
  Point { x: @along(:horizontal).middle(), y: @along(:vertical).middle() }
}

pub fn Rect.along(self, axis: Axis) -> Span {
  if axis == :horizontal {
    Span { from: @left, to: @right }
  } else {
    Span { from: @top, to: @bottom }
  }
}

pub fn Rect.across(self, axis: Axis) -> Span { @along(axis.other()) }

pub fn Rect.with_span(self, axis: Axis, span: Span) -> Rect {
  match axis {
    :horizontal => Rect { ..self, left: span.from, right: span.to }
    :vertical => Rect { ..self, top: span.from, bottom: span.to }
  }
}

// A point stands for the unit square to its right and below it, so two rectangles that only touch
// have no point in common.
pub fn Rect.has(self, point: Point) -> Bool {
  @left <= point.x < @right and @top <= point.y < @bottom
}

pub fn Rect.distance_to(self, point: Point) -> Int {
  point.distance_to(Point { x: point.x.clamp(@left, @right), y: point.y.clamp(@top, @bottom) })
}

pub fn Rect.holds(self, inner: Rect) -> Bool {
  @left <= inner.left and inner.right <= @right and @top <= inner.top and inner.bottom <= @bottom
}

pub fn Rect.overlaps(self, other: Rect) -> Bool {
  claim every point: Point {
    if @has(point) and other.has(point) { result }
  }

  @left < other.right and other.left < @right and @top < other.bottom and other.top < @bottom
}

pub fn Rect.moved(self, by: Point) -> Rect {
  Rect { left: @left + by.x, top: @top + by.y, right: @right + by.x, bottom: @bottom + by.y }
}

pub fn Rect.grown(self, by: Int) -> Rect {
  claim every side: Direction { (result.edge(side) - @edge(side)).abs() == by.abs() }
  claim if by >= 0 { result.holds(self) }

  Rect { left: @left - by, top: @top - by, right: @right + by, bottom: @bottom + by }
}

pub fn Rect.edge(self, side: Direction) -> Int {
  match side {
    :north => @top
    :east => @right
    :south => @bottom
    :west => @left
  }
}

pub fn Rect.with_edge(self, side: Direction, at: Int) -> Rect {
  match side {
    :north => Rect { ..self, top: at }
    :east => Rect { ..self, right: at }
    :south => Rect { ..self, bottom: at }
    :west => Rect { ..self, left: at }
  }
}

// Moves one side outward.
pub fn Rect.stretched(self, side: Direction, by: Int) -> Rect {
  @with_edge(side, if side is :north | :west { @edge(side) - by } else { @edge(side) + by })
}

// Turns the rectangle about the origin until `direction` points east. It's never mirrored, since
// carpet can't be laid face down.
pub fn Rect.turned_east(self, direction: Direction) -> Rect {
  match direction {
    :east => self
    :south => Rect { left: @top, top: -@right, right: @bottom, bottom: -@left }
    :west => Rect { left: -@right, top: -@bottom, right: -@left, bottom: -@top }
    :north => Rect { left: -@bottom, top: @left, right: -@top, bottom: @right }
  }
}

// The line along which two rectangles touch. Touching at a corner doesn't count.
pub fn Rect.border_with(self, other: Rect) -> Line? {
  if @right == other.left or @left == other.right {
    span = @along(:vertical).shared_with(other.along(:vertical))
    if span.length() > 0 {
      return Line { axis: :vertical, at: max(@left, other.left), span }
    }
  } else if @bottom == other.top or @top == other.bottom {
    span = @along(:horizontal).shared_with(other.along(:horizontal))
    if span.length() > 0 {
      return Line { axis: :horizontal, at: max(@top, other.top), span }
    }
  }

  none
}

pub fn Rect.touches(self, other: Rect) -> Bool { @border_with(other) is not none }

// Each side of the outline is reached by one of the rectangles.
pub spec fn is_snug(outline: Rect, rects: [Rect]) -> Bool {
  if rects.size == 0 { return true }
  (any rect in rects { rect.left == outline.left })
    and (any rect in rects { rect.top == outline.top })
    and (any rect in rects { rect.right == outline.right })
    and (any rect in rects { rect.bottom == outline.bottom })
}

// The smallest rectangle that holds them all. With none, it's empty.
pub fn bounds(rects: [Rect]) -> Rect {
  claim every rect in rects { result.holds(rect) }
  claim is_snug(result, rects)

  var all = rects.first() else Rect { left: 0, top: 0, right: 0, bottom: 0 }
  for rect in rects {
    all = Rect {
      left: min(all.left, rect.left),
      top: min(all.top, rect.top),
      right: max(all.right, rect.right),
      bottom: max(all.bottom, rect.bottom),
    }
  }

  all
}
