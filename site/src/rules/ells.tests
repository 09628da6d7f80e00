// Small shapes for the tests of nesting, and a slow way to find one's first gap.
import ./first_fit { Edge }
import ./geometry { Point, Rect, zero }
import ./pattern { Pattern, plain }
import ./roll { Shape }
import ./sketches { half_drop, rect, straight }

pub const patterns = [
  straight(3, 0), straight(0, 2), straight(4, 3), half_drop(6, 1), half_drop(4, 2),
]

pub type Small = Int where 1 <= it <= 5

// With no arm, it's a plain rectangle.
pub data Ell { width: Small, height: Small, arm: Small?, drop: Small }

pub fn Ell.shape(self) -> Shape {
  arm = @arm else return Shape([rect(0, 0, @width, @height)])
  Shape([rect(0, 0, @width, @height), rect(@width, @drop - 3, arm, 2)])
}

// Tries every place, in order.
pub fn first_gap_by_trying(
  shape: Shape,
  taken: [Rect],
  width: Int,
  pattern: Pattern = plain,
  like: Point = zero,
  edge: Edge = :top,
) -> Point {
  var x = -shape.bounds.left
  loop {
    for inset in 0..=width - shape.bounds.height() {
      y = if edge == :top { inset - shape.bounds.top } else { width - inset - shape.bounds.bottom }
      if not pattern.are_alike(like, Point { x, y }) { continue }
      laid = shape.moved(Point { x, y })
      if not laid.rects.any(own => taken.any(other => own.overlaps(other))) {
        return Point { x, y }
      }
    }

    x += 1
  }
}
