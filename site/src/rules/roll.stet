// The roll lies along x from 0, with its pile pointing east. Shapes can slide about on it, but
// nothing here can turn one.
import ./geometry { Direction, Point, Rect, bounds, is_snug, zero }
import ./pattern { Pattern, is_whole_repeats, plain }

// The carpet for one piece, as rectangles that may overlap each other.
pub type Shape { pub readonly rects: List<Rect>, pub readonly bounds: Rect }
  claim every rect in @rects { @bounds.holds(rect) }
  claim is_snug(@bounds, @rects)

pub fn Shape.new(rects: List<Rect>) -> Shape { Shape { rects, bounds: bounds(rects) } }

pub fn Shape.moved(self, by: Point) -> Shape {
  Shape { rects: @rects.map(rect => rect.moved(by)), bounds: @bounds.moved(by) }
}

pub fn Shape.turned_east(self, direction: Direction) -> Shape {
  Shape {
    rects: @rects.map(rect => rect.turned_east(direction)),
    bounds: @bounds.turned_east(direction),
  }
}

// Whether it can lie within the roll's width, with the pattern on it as after a slide of `like`.
pub fn Shape.fits_across(self, width: Int, pattern: Pattern, like: Point) -> Bool {
  @bounds.bottom + pattern.next_row(like, -@bounds.top) <= width
}

pub spec fn are_apart(a: Shape, b: Shape) -> Bool {
  every one in a.rects {
    every other in b.rects { not one.overlaps(other) }
  }
}

fn Shape.overlaps(self, other: Shape) -> Bool {
  claim result == not are_apart(self, other)

  @bounds.overlaps(other.bounds)
    and @rects.any(mine => other.rects.any(theirs => mine.overlaps(theirs)))
}

pub type Roll {
  pub readonly width: Int,
  pub readonly length: Int,
  pub readonly shapes: List<Shape>,
}
  // No two pieces overlap on the roll.
  claim every i, a in @shapes {
    every j, b in @shapes { i == j or are_apart(a, b) }
  }
  // Every piece is within the carpet that's ordered.
  claim every shape in @shapes {
    Rect { left: 0, top: 0, right: @length, bottom: @width }.holds(shape.bounds)
  }
  // Nothing is ordered past the last piece.
  claim @length >= 0
  claim @length == 0 or any shape in @shapes { shape.bounds.right == @length }

pub fn Roll.new(width: Int) -> Roll { Roll { width, length: 0, shapes: [] } }

pub fn Roll.rect(self) -> Rect { Rect { left: 0, top: 0, right: @length, bottom: @width } }

// Slides the shape as proposed if there's room for it there and the pattern falls on it as it would
// after a slide of `like`. Otherwise it goes to the first such place past the end of the roll.
// Returns how far it slid. So a fault in the nesting can waste carpet, but can't spoil a piece.
pub fn Roll.lay(
  edit self,
  shape: Shape,
  proposed: Point,
  pattern: Pattern = plain,
  like: Point = zero,
) -> Point {
  require shape.fits_across(@width, pattern, like)
  claim @width == old @width and @shapes == old @shapes + [shape.moved(result)]
  claim is_whole_repeats(pattern, result.x - like.x, result.y - like.y)

  top_row = pattern.next_row(like, -shape.bounds.top)
  at_the_end = pattern.next_in_row(like, Point { x: @length - shape.bounds.left, y: top_row })
  is_sound = pattern.are_alike(like, proposed) and @has_room_for(shape.moved(proposed))
  shift = if is_sound { proposed } else { at_the_end }
  laid = shape.moved(shift)
  @length = max(@length, laid.bounds.right)
  @shapes.push(laid)
  shift
}

fn Roll.has_room_for(self, shape: Shape) -> Bool {
  is_on_roll = shape.bounds.left >= 0 and shape.bounds.top >= 0 and shape.bounds.bottom <= @width
  is_on_roll and not @shapes.any(laid => laid.overlaps(shape))
}
