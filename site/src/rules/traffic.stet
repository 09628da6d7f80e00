// Finds the parts of a seam that people will walk on.
import ./geometry { Line, Point, Rect, Span, merged }
import ./parts { Walkway }
import ./plan { Plan }

// The stretches of the line that lie in a walkway, in order.
pub fn busy_stretches(plan: Plan, line: Line) -> List<Line> {
  reach = plan.units.usual().walkway / 2
  spans = plan.walkways.filter_map(walkway => stretch_within(line, walkway, reach))
  merged(spans).map(span => Line { ..line, span })
}

// A walkway is a band with round ends. That's convex, so a line can only pass through it once. Each
// unit of the line counts if its middle is inside.
fn stretch_within(line: Line, walkway: Walkway, reach: Int) -> Span? {
  box = Rect.between(walkway.from, walkway.to).grown(reach)
  if not box.across(line.axis).surrounds(line.at) { return none }

  var span = line.span.shared_with(box.along(line.axis))
  while span.length() > 0 and distance_from(walkway, line, span.from) >= F64(reach) {
    span.from += 1
  }

  while span.length() > 0 and distance_from(walkway, line, span.to - 1) >= F64(reach) {
    span.to -= 1
  }

  if span.length() > 0 { span } else { none }
}

// From the walkway's center line to the middle of the unit that begins at `along`.
fn distance_from(walkway: Walkway, line: Line, along: Int) -> F64 {
  (start, leg) = (walkway.from, walkway.to.minus(walkway.from))
  (x, y) = (F64(along - start.along(line.axis)) + 0.5, F64(line.at - start.across(line.axis)))
  (dx, dy) = (F64(leg.along(line.axis)), F64(leg.across(line.axis)))
  share = if leg == Point { x: 0, y: 0 } {
    0.0
  } else {
    ((x * dx + y * dy) / (dx * dx + dy * dy)).clamp(0.0, 1.0)
  }

  (off_x, off_y) = (x - share * dx, y - share * dy)
  (off_x * off_x + off_y * off_y).sqrt()
}
