import ./pieces { divide }
import ./sketches { patterned, pin, plan_of, room, staircase }

// The groups are numbered here in the order that they first appear.
fn grouped(plan: Plan) -> List<Int> {
  groups = groups_of(plan, divide(plan))
  groups.map(group => Set.of(groups[..groups.find(group) else 0]).size)
}

const two_rooms = [room(0, 0, 60, 60), room(60, 20, 6, 30, kind: :doorway), room(66, 0, 60, 60)]

test "a seam ties its pieces, unless the carpet is plain" {
  plan = plan_of(two_rooms + [room(0, 66, 60, 60)], pins: [pin(:vertical, 63, 30)])
  expect grouped(patterned(plan)) == [0, 0, 1] and grouped(plan) == [0, 1, 2]
}

test "only a seam that's wholly in a doorway needn't match under doors" {
  for (seam, groups) in [
    (pin(:vertical, 63, 30), [0, 1]),
    (pin(:vertical, 60, 30), [0, 1]),
    (pin(:horizontal, 63, 30), [0, 0]),
  ] {
    var plan = patterned(plan_of(two_rooms, pins: [seam]))
    plan.matches_under_doors = false
    expect grouped(plan) == groups
  }
}

test "a dashed seam in a doorway always has to match" {
  var plan = patterned(plan_of([
    room(0, 0, 60, 60),
    room(60, 20, 4, 30, kind: :doorway),
    room(64, 0, 60, 60),
  ]))
  plan.matches_under_doors = false
  expect grouped(plan) == [0, 0]
}

test "a flight is one group, apart from its landing and from the flight beside it" {
  flights = [0, 36].map(left => room(left, 40, 36, 20, kind: staircase(2, :south)))
  expect grouped(patterned(plan_of([room(0, 0, 72, 40)] + flights))) == [0, 1, 1, 2, 2]
}
