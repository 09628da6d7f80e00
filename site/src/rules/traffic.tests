import ./sketches { line, plan_of, walkway }

// Walkways are 30 inches wide.
fn busy(walkways: [Walkway], across: Line) -> List<(Int, Int)> {
  plan = plan_of([], walkways: walkways)
  busy_stretches(plan, across).map(stretch => (stretch.span.from, stretch.span.to))
}

const seam = line(:vertical, 100, 0, 300)

test "a square crossing is as long as the walkway is wide" {
  expect busy([walkway(0, 50, 200, 50)], seam) == [(35, 65)]
  expect busy([walkway(50, 0, 50, 200)], line(:horizontal, 100, 0, 300)) == [(35, 65)]
}

test "a slanting one is longer, by the square root of two" {
  expect busy([walkway(0, 0, 200, 200)], seam) == [(79, 121)]
}

test "a seam down the middle of a walkway is busy all the way, but not one along its edge" {
  expect busy([walkway(100, 50, 100, 400)], seam) == [(35, 300)]
  expect busy([walkway(85, 50, 85, 400)], seam).is_empty()
}

test "a walkway that stops short only reaches with its round end" {
  expect busy([walkway(0, 50, 91, 50)], seam) == [(38, 62)]
  expect busy([walkway(91, 50, 91, 50)], seam) == [(38, 62)]
  expect busy([walkway(0, 50, 85, 50)], seam).is_empty()
}

test "walkways that overlap aren't counted twice" {
  walkways = [walkway(0, 200, 200, 200), walkway(0, 50, 200, 50), walkway(200, 60, 0, 60)]
  expect busy(walkways, seam) == [(35, 75), (185, 215)]
}
