import ../rules/sketches { pin, plan_of, rect, room, staircase }

const pair = plan_of([room(0, 0, 120, 120), room(126, 24, 60, 200)])

fn opened(from: (Int, Int), to: (Int, Int)) -> Plan {
  var plan = pair
  add_doorway(edit plan, Point { x: from.0, y: from.1 }, Point { x: to.0, y: to.1 })
  plan
}

test "a wall is a narrow gap that two rooms share" {
  expect walls(pair).map(wall => wall.rect) == [rect(120, 24, 6, 96)]
  for left in [120, 139] {
    expect walls(plan_of([room(0, 0, 120, 120), room(left, 0, 60, 60)])).is_empty()
  }
}

test "a click makes an ordinary door with a seam, and keeps it within the wall" {
  plan = opened((118, 63), (118, 63))
  expect (plan.areas[2].rect, plan.pins) == (rect(120, 48, 6, 30), [pin(:vertical, 123, 63)])
  expect opened((123, 119), (123, 119)).areas[2].rect == rect(120, 90, 6, 30)
  expect opened((60, 60), (60, 60)) fails Refusal.no_wall
}

test "a drag sets a doorway's width, up to the whole wall" {
  expect opened((123, 96), (123, 36)).areas[2].rect == rect(120, 36, 6, 60)
  expect opened((123, 30), (123, 500)).areas[2].rect == rect(120, 24, 6, 96)
}

test "a doorway to stairs has no seam" {
  var plan = plan_of([room(0, 0, 120, 120), room(0, 126, 36, 60, kind: staircase(6, :south))])
  add_doorway(edit plan, Point { x: 18, y: 123 }, Point { x: 18, y: 123 })
  expect plan.areas.size == 3 and plan.pins.is_empty()
}
