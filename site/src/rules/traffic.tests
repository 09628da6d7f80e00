import ./geometry { Axis }
import ./units { Units }
import ./sketches { line, plan_of, rough_plan, walkway }

// Walkways are 30 inches wide.
fn busy(walkways: [Walkway], across: Line) -> List<(Int, Int)> {
  plan = plan_of([], walkways: walkways)
  busy_stretches(plan, across).map(stretch => (stretch.span.from, stretch.span.to))
}

const seam = line(:vertical, 100, 0, 300)

test "a square crossing is as long as the walkway is wide" {
  expect busy([walkway(0, 50, 200, 50)], seam) == [(35, 65)]
  expect busy([walkway(50, 0, 50, 200)], line(:horizontal, 100, 0, 300)) == [(35, 65)]
}

test "a slanting crossing is longer than a square one, by the square root of two" {
  expect busy([walkway(0, 0, 200, 200)], seam) == [(79, 121)]
}

test "a seam down the middle of a walkway is busy all the way, but not one along its edge" {
  expect busy([walkway(100, 50, 100, 400)], seam) == [(35, 300)]
  expect busy([walkway(85, 50, 85, 400)], seam).is_empty()
}

test "a walkway that stops short only reaches with its round end" {
  expect busy([walkway(0, 50, 91, 50)], seam) == [(38, 62)]
  expect busy([walkway(91, 50, 91, 50)], seam) == [(38, 62)]
  expect busy([walkway(0, 50, 85, 50)], seam).is_empty()
}

test "walkways that overlap aren't counted twice" {
  walkways = [walkway(0, 200, 200, 200), walkway(0, 50, 200, 50), walkway(200, 60, 0, 60)]
  expect busy(walkways, seam) == [(35, 75), (185, 215)]
}

test "an inch whose middle is just on a slanting walkway's edge isn't in it, whichever way that was drawn" {
  for y in 0..120 {
    across = line(:horizontal, y, -100, 300)
    expect busy([walkway(0, 0, 90, 120)], across) == busy([walkway(90, 120, 0, 0)], across)
  }

  // At y = 41 its center is at x = 30.75, and its edges are 18.75 to each side.
  expect busy([walkway(0, 0, 90, 120)], line(:horizontal, 41, 0, 99)) == [(12, 49)]
}

test "the longest walkway is judged as exactly as a short one" {
  corner_to_corner = walkway(-10_000, -10_000, 10_000, 10_000)
  expect busy([corner_to_corner], line(:vertical, 100, -10_000, 10_000)) == [(79, 121)]
}

// From the middle of a unit to the nearest point of the walkway's center line, in floats.
fn distance_from(leg: Walkway, across: Line, along: Int) -> F64 {
  (start, reach) = (leg.from, leg.to.minus(leg.from))
  (x, y) = (F64(along - start.along(across.axis)) + 0.5, F64(across.at - start.across(across.axis)))
  (dx, dy) = (F64(reach.along(across.axis)), F64(reach.across(across.axis)))
  share = ((x * dx + y * dy) / max(dx * dx + dy * dy, 1.0)).clamp(0.0, 1.0)
  (off_x, off_y) = (x - share * dx, y - share * dy)
  (off_x * off_x + off_y * off_y).sqrt()
}

test "a unit is busy if it's less than half a walkway's width from one" (
  seed: u32,
  axis: Axis,
  at: u8,
  units: Units,
) {
  var plan = Plan(units)
  for leg in rough_plan(seed).walkways { plan.add_walkway(leg) }
  half_width = if units == :metric { 40.0 } else { 15.0 }
  across = line(axis, Int(at) / 2 - 40, -70, 200)
  stretches = busy_stretches(plan, across)
  for along in -70..200 {
    distance =
      plan.walkways.map(leg => distance_from(leg, across, along)).min_by(it => it) else 999.0

    // Floats can miss a tie by a little, and no unit that's really inside is as close as this.
    expect stretches.count(stretch => stretch.span.has(along)) == Int(distance < half_width - 1e-9)
  }
}
