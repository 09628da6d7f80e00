// Finds the parts of a seam that people will walk on.
import ./geometry { Line, Rect, Span, are_separate, lies_in, merged }
import ./parts { Walkway }
import ./plan { Plan }

part proofs/traffic

// A walkway is a band with round ends. This says whether (x, y) is less than `reach` from the
// center line of one that runs from the origin to (dx, dy): near one end, near the other, or beside
// it.
spec fn is_in_band(x: Int, y: Int, dx: Int, dy: Int, reach: Int) -> Bool {
  opaque

  (forward, aside) = (x * dx + y * dy, x * dy - y * dx)
  x * x + y * y < reach * reach
    or (x - dx) * (x - dx) + (y - dy) * (y - dy) < reach * reach
    or (0 < forward < dx * dx + dy * dy and aside * aside < reach * reach * (dx * dx + dy * dy))
}

// A unit of a line counts if its middle is inside. Every length is doubled, to keep that whole.
pub spec fn is_in_walkway(walkway: Walkway, width: Int, line: Line, along: Int) -> Bool {
  (from, to, axis) = (walkway.from, walkway.to, line.axis)
  is_in_band(
    2 * (along - from.along(axis)) + 1,
    2 * (line.at - from.across(axis)),
    2 * (to.along(axis) - from.along(axis)),
    2 * (to.across(axis) - from.across(axis)),
    width,
  )
}

pub spec fn is_busy(plan: Plan, line: Line, along: Int) -> Bool {
  line.span.has(along) and any walkway in plan.walkways {
    is_in_walkway(walkway, plan.units.usual().walkway, line, along)
  }
}

// The stretches hold each busy unit of the line once, and nothing else.
pub spec fn are_the_busy_stretches(plan: Plan, line: Line, stretches: [Line]) -> Bool {
  spans = stretches.map(stretch => stretch.span)
  are_separate(spans)
    and (every along: Int { lies_in(spans, along) == is_busy(plan, line, along) })
    and every stretch in stretches {
      stretch.axis == line.axis and stretch.at == line.at and stretch.span.from < stretch.span.to
    }
}

// The stretches of the line that lie in a walkway, in order.
pub fn busy_stretches(plan: Plan, line: Line) -> List<Line> {
  claim are_the_busy_stretches(plan, line, result)

  width = plan.units.usual().walkway
  var spans = List<Span>()
  for done, walkway in plan.walkways {
    invariant every span in spans { span.from < span.to }
    invariant every along: Int {
      lies_in(spans, along)
        == (line.span.has(along)
          and any earlier in plan.walkways[..done] { is_in_walkway(earlier, width, line, along) })
    }

    spans.append(spans_within(line, walkway, width))
  }

  merged(spans).map(span => Line { ..line, span })
}

fn spans_within(line: Line, walkway: Walkway, width: Int) -> List<Span> {
  require 0 < width <= 100
  claim every span in result { span.from < span.to }
  claim every along: Int {
    lies_in(result, along) == (line.span.has(along) and is_in_walkway(walkway, width, line, along))
  }

  box = Rect.between(walkway.from, walkway.to).grown(width.ceil_div(2))
  prove every along: Int {
    if is_in_walkway(walkway, width, line, along) {
      box.across(line.axis).surrounds(line.at) and box.along(line.axis).has(along)
    }
  } by {
    walkway_is_in_its_box(walkway, width, line, along)
  }

  if not box.across(line.axis).surrounds(line.at) { return [] }
  near = line.span.shared_with(box.along(line.axis))
  (start, leg) = (walkway.from.along(line.axis), walkway.to.minus(walkway.from))
  (y, dx, dy) =
    (2 * (line.at - walkway.from.across(line.axis)), leg.along(line.axis), leg.across(line.axis))
  if is_far_to_one_side(2 * (near.from - start), 2 * (near.to - start), y, dx, dy, width) {
    return []
  }

  var spans = List<Span>()
  for along in near.from..near.to {
    invariant every span in spans { span.from < span.to <= along }
    invariant every earlier: Int {
      lies_in(spans, earlier)
        == (near.from <= earlier < along and is_in_walkway(walkway, width, line, earlier))
    }

    if not is_near_leg(2 * (along - start) + 1, y, dx, dy, width) { continue }
    if spans.last()?.to == along {
      spans[spans.size - 1].to = along + 1
    } else {
      spans.push(Span { from: along, to: along + 1 })
    }
  }

  spans
}

// A slanting walkway has a large box, and this saves trying each unit of most of the lines in it.
fn is_far_to_one_side(from: Int, to: Int, y: Int, dx: Int, dy: Int, reach: Int) -> Bool {
  require reach > 0
  claim if result {
    every x in from..to { not is_in_band(x, y, 2 * dx, 2 * dy, reach) }
  }

  (first, last, limit) = (from * dy - y * dx, to * dy - y * dx, reach * (dx.abs() + dy.abs()))
  prove every x in from..to {
    if is_in_band(x, y, 2 * dx, 2 * dy, reach) {
      min(first, last) <= limit and max(first, last) >= -limit
    }
  } by {
    band_is_narrow(x, y, dx, dy, reach)
  }

  min(first, last) > limit or max(first, last) < -limit
}

// The leg isn't doubled here, so that the longest one can't overflow.
fn is_near_leg(x: Int, y: Int, dx: Int, dy: Int, reach: Int) -> Bool {
  claim result == is_in_band(x, y, 2 * dx, 2 * dy, reach)

  if is_near(x, y, reach) or is_near(x - 2 * dx, y - 2 * dy, reach) { return true }
  (forward, aside, leg_squared) = (x * dx + y * dy, x * dy - y * dx, dx * dx + dy * dy)
  0 < forward < 2 * leg_squared and aside * aside < reach * reach * leg_squared
}

fn is_near(x: Int, y: Int, reach: Int) -> Bool { x * x + y * y < reach * reach }
