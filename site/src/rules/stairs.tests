import ./sketches { line, rect, room, staircase }

const flight = room(0, 0, 36, 31, kind: staircase(3, :north))

test "the treads share the run evenly" {
  expect tucks(flight).filter(tuck => tuck.axis == :horizontal).map(tuck => tuck.at)
    == [0, 10, 20, 31]
  expect tucks(flight).has(line(:vertical, 36, 0, 31))
  expect tucks(room(0, 0, 36, 31)).is_empty()
}

test "a step has the riser below it, and the top step has both" {
  expect with_risers(flight, rect(0, 10, 36, 10)) == rect(0, 2, 36, 18)
  expect with_risers(flight, rect(0, 20, 36, 11)) == rect(0, 12, 36, 27)
}

test "the back half of a tread has no riser" {
  expect with_risers(flight, rect(0, 15, 36, 5)) == rect(0, 15, 36, 5)
}

test "steps are numbered from the top" {
  expect step_number(flight, rect(0, 20, 36, 11)) == 1
  expect step_number(flight, rect(0, 0, 36, 10)) == 3
  expect step_number(room(0, 0, 30, 36, kind: staircase(3, :east)), rect(0, 0, 10, 36)) == 1
}
