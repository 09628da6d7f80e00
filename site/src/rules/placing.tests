import ./pieces { divide }
import ./seams { find_seams }
import ./sketches { patterned, pin, plan_of, room, straight }

fn dashed_seams(plan: Plan) -> List<Int> {
  find_seams(plan, divide(plan)).filter(seam => seam.pin is none).map(seam => seam.line.at).sorted()
}

test "a piece that starts part of the way across the roll runs out of it sooner" {
  plan = plan_of([room(0, 0, 300, 180)])
  expect dashed_seams(plan) == [138, 276] and dashed_seams(patterned(plan)) == [138, 246]
  expect dashed_seams(patterned(plan, pattern: straight(48, 0))) == [138, 276]
}

test "two rooms that each fit the roll may not both fit it and match" {
  rooms = [room(0, 0, 132, 120), room(138, 0, 132, 120), room(132, 40, 6, 30, kind: :doorway)]
  var plan = patterned(plan_of(rooms, pins: [pin(:vertical, 135, 50)]))
  expect dashed_seams(plan) == [246]
  plan.matches_under_doors = false
  expect dashed_seams(plan) == []
}

test "the first piece gives way if that lets a later one be cut whole" {
  plan = plan_of([room(0, 0, 188, 100)], pins: [pin(:vertical, 50, 50)])
  expect dashed_seams(patterned(plan)) == []
}

test "a dashed seam moves west if that keeps it from cutting off two arms" {
  arms = [room(130, 0, 30, 20), room(130, 80, 30, 20)]
  plan = plan_of([room(0, 0, 130, 100)] + arms)
  expect dashed_seams(plan) == [138, 138] and dashed_seams(patterned(plan)) == [129]
}
