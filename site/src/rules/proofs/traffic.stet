part of traffic

proof fn walkway_is_in_its_box(walkway: Walkway, width: Int, line: Line, along: Int) {
  require width > 0 and is_in_walkway(walkway, width, line, along)

  spec box = Rect.between(walkway.from, walkway.to)
  claim 2 * box.along(line.axis).from - width < 2 * along + 1 < 2 * box.along(line.axis).to + width
  claim 2 * box.across(line.axis).from - width < 2 * line.at < 2 * box.across(line.axis).to + width

  (from, to, axis) = (walkway.from, walkway.to, line.axis)
  (x, y) = (2 * (along - from.along(axis)) + 1, 2 * (line.at - from.across(axis)))
  (dx, dy) = (2 * (to.along(axis) - from.along(axis)), 2 * (to.across(axis) - from.across(axis)))
  band_is_bounded(x, y, dx, dy, width)
  band_is_bounded(y, x, dy, dx, width)
}

proof fn band_is_bounded(x: Int, y: Int, dx: Int, dy: Int, reach: Int) {
  require reach > 0 and is_in_band(x, y, dx, dy, reach)
  claim min(dx, 0) - reach < x < max(dx, 0) + reach

  (forward, aside, leg) = (x * dx + y * dy, x * dy - y * dx, dx * dx + dy * dy)
  if 0 < forward < leg and aside * aside < reach * reach * leg {
    // This splits x into the part that's along the leg, and the part that's to one side of it.
    prove x * leg == forward * dx + aside * dy
    side_is_bounded(x, dx, dy, forward, aside, leg, reach)
  }
}

// The point is some share of the way along the leg, and then less than `reach` to one side.
proof fn side_is_bounded(x: Int, dx: Int, dy: Int, forward: Int, aside: Int, leg: Int, reach: Int) {
  require reach > 0 and 0 < forward < leg and dy * dy <= leg and aside * aside < reach * reach * leg
  require x * leg == forward * dx + aside * dy
  claim min(dx, 0) - reach < x < max(dx, 0) + reach

  root_is_less(aside * dy, reach * leg)
}

proof fn root_is_less(a: Int, b: Int) {
  require b > 0 and a * a < b * b
  claim -b < a < b
}

proof fn band_is_narrow(x: Int, y: Int, dx: Int, dy: Int, reach: Int) {
  require reach > 0 and is_in_band(x, y, 2 * dx, 2 * dy, reach)

  spec limit = reach * (dx.abs() + dy.abs())
  claim -limit <= x * dy - y * dx <= limit

  // The point is near one end, near the other, or beside the leg.
  if x * x + y * y < reach * reach {
    end_is_narrow(x, y, dx, dy, reach)
  } else if (x - 2 * dx) * (x - 2 * dx) + (y - 2 * dy) * (y - 2 * dy) < reach * reach {
    end_is_narrow(x - 2 * dx, y - 2 * dy, dx, dy, reach)
  } else {
    root_is_less(x * dy - y * dx, limit)
  }
}

proof fn end_is_narrow(x: Int, y: Int, dx: Int, dy: Int, reach: Int) {
  require reach > 0 and x * x + y * y < reach * reach
  claim (x * dy - y * dx).abs() <= reach * (dx.abs() + dy.abs())

  root_is_less(x, reach)
  root_is_less(y, reach)
}
