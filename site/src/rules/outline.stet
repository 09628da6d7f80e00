// The path that a knife takes round a piece's carpet.
import ./geometry { Direction, Line, Point, Rect, Span, merged }

// Each list has its corners in order, starting from the leftmost of its top ones.
pub data Outline { corners: List<Point>, holes: List<List<Point>> }

// A straight part of an outline, which has the carpet on its right.
data Leg { from: Point, heading: Direction }

// The rectangles may overlap, and have to hold together.
pub fn outline_of(rects: [Rect]) -> Outline {
  require rects.size > 0

  var ends = leg_ends(rects), rings = List<List<Point>>()
  for start in ends.keys().sorted_by(leg => (leg.from.y, leg.from.x)) {
    if ends.has(start) { rings.push(take_ring(edit ends, start)) }
  }

  Outline { corners: rings.remove(0), holes: rings }
}

// Where a hole meets another edge at a corner, the knife can turn either way. Turning left keeps it
// beside the same waste, so that no ring touches itself.
fn take_ring(edit ends: Map<Leg, Point>, start: Leg) -> List<Point> {
  var corners = List<Point>(), leg = start
  while ends.swap_remove(leg) is some(end) {
    corners.push(leg.from)
    left = Leg { from: end, heading: leg.heading.turned_right().opposite() }
    leg = if left == start or ends.has(left) {
      left
    } else {
      Leg { from: end, heading: leg.heading.turned_right() }
    }
  }

  corners
}

fn leg_ends(rects: [Rect]) -> Map<Leg, Point> {
  var ends = Map<Leg, Point>()
  for side in Direction.all {
    heading = side.turned_right()
    for line in edges_facing(rects, side) {
      (from, to) = if heading is :east | :south {
        (line.start(), line.end())
      } else {
        (line.end(), line.start())
      }

      ends[Leg { from, heading }] = to
    }
  }

  ends
}

// The lines that have no carpet on this side of them, and have some on the other.
fn edges_facing(rects: [Rect], side: Direction) -> List<Line> {
  axis = side.axis.other()
  var edges = List<Line>()
  for at in Set.of(rects.map(rect => rect.edge(side))) {
    beyond = if side is :north | :west { at - 1 } else { at }
    sides = rects.filter(rect => rect.edge(side) == at).map(rect => rect.along(axis))
    covered = rects.filter(rect => rect.across(axis).has(beyond)).map(rect => rect.along(axis))
    for span in merged(sides) {
      edges.extend(bare_parts(span, covered).map(bare => Line { axis, at, span: bare }))
    }
  }

  edges
}

// The parts of the span that none of the others covers.
fn bare_parts(span: Span, others: [Span]) -> List<Span> {
  var parts = List<Span>(), from = span.from
  for other in merged(others.filter(other => other.overlaps(span))) {
    parts.push(Span { from, to: other.from })
    from = other.to
  }

  parts.push(Span { from, to: span.to })
  parts.filter(part => part.length() > 0)
}
