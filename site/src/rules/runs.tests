import ./parts { Area }
import ./sketches { line, pin, plan_of, room, staircase }

// Two rooms, one above the other, with a door from x = 40 to 70.
const suite: List<Area> = [
  room(0, 0, 120, 100),
  room(40, 100, 30, 6, kind: :doorway),
  room(0, 106, 120, 100),
]

fn runs_in_suite(pins: [Pin]) -> List<Line> { pinned_runs(plan_of(suite, pins: pins)) }

test "a seam stops at a wall, and goes through an open doorway" {
  expect runs_in_suite([pin(:vertical, 20, 50)]) == [line(:vertical, 20, 0, 100)]
  expect runs_in_suite([pin(:vertical, 40, 50)]) == [line(:vertical, 40, 0, 100)]
  expect runs_in_suite([pin(:vertical, 41, 50)]) == [line(:vertical, 41, 0, 206)]
}

test "a later seam stops at an earlier one" {
  expect runs_in_suite([pin(:vertical, 20, 50), pin(:horizontal, 5, 30), pin(:horizontal, 20, 60)])
    == [line(:vertical, 20, 0, 100), line(:horizontal, 30, 0, 20), line(:horizontal, 60, 20, 120)]
}

test "a doorway's seam stops even an earlier one" {
  expect runs_in_suite([pin(:vertical, 50, 50), pin(:horizontal, 60, 103)])
    == [line(:vertical, 50, 0, 103), line(:horizontal, 103, 40, 70)]
}

test "a seam stops at the stairs" {
  areas = [room(0, 0, 36, 50), room(0, 50, 36, 30, kind: staircase(3, :south))]
  expect pinned_runs(plan_of(areas, pins: [pin(:vertical, 9, 9)])) == [line(:vertical, 9, 0, 50)]
}

test "a pin with no floor beside it has an empty run" {
  for stranded in [pin(:vertical, 0, 50), pin(:vertical, 500, 50)] {
    expect run_from(plan_of(suite), stranded, []).span.length() == 0
  }
}
