import ../rules/sketches { plan_of, rect, room, staircase }

// Its right edge, at 127, is off the grid.
const measured = plan_of([room(0, 0, 127, 120), room(300, 0, 61, 60)])

fn at(x: Int, y: Int) -> Point { Point { x, y } }

test "a new room meets a measured one, or leaves a wall, and otherwise keeps to the grid" {
  expect drawn(measured, at(200, 92), at(125, 1)) == rect(127, 0, 71, 90)
  expect drawn(measured, at(132, 1), at(200, 92)) == rect(133, 0, 65, 90)
}

test "a room that's moved is caught by either edge, and keeps its size" {
  expect moved(measured, 1, at(-169, 20)) == rect(133, 18, 61, 60)
  expect moved(measured, 1, at(-368, 0)) == rect(-67, 0, 61, 60)
}

test "a corner moves two sides, and leaves the others" {
  expect resized(measured, 1, [:west, :south], at(-166, 31)) == rect(133, 0, 228, 90)
}

test "stairs go down the way that they're dragged, with a step every ten inches" {
  var plan = plan_of([])
  draw(edit plan, :stairs, at(96, 0), at(0, 36))
  stamp(edit plan, :stairs, at(300, 300))
  expect plan.areas.map(area => (area.name, area.kind, area.rect)) == [
    ("Stairs 1", staircase(10, :west), rect(0, 0, 96, 36)),
    ("Stairs 2", staircase(12, :south), rect(282, 240, 36, 120)),
  ]
}
