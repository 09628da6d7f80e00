import json
import random
import ./plan { Plan }
import ./sketches { pin, plan_of, room, rough_plan, staircase, turned, walk_from, with_any_piles }

const den = room(0, 0, 100, 100)
const door = room(100, 20, 6, 30, kind: :doorway)
const study = room(106, 0, 100, 100)

test "a room can't run another way than one that it touches, even the opposite way" {
  start = plan_of([den, room(100, 0, 50, 50, kind: :closet)], pins: [pin(:vertical, 100, 9)])
  var plan = copy start
  pile = each(Direction.north, :east, :west)
  expect plan.replace_area(0, turned(den, pile)) fails Refusal.piles_differ(
    "Room at 0,0",
    _,
    "Room at 100,0",
    :south,
  )
  expect plan == start
}

test "doorways join rooms, however many lie end to end, and the refusal names the rooms" {
  doors = [104, 100, 102].map(left => room(left, 20, 2, 30, kind: :doorway))
  var plan = plan_of(doors + [study])
  expect plan.add_area(turned(den, :east)) fails Refusal.piles_differ(
    "Room at 0,0",
    :east,
    "Room at 106,0",
    :south,
  )
  plan.add_area(turned(den, :south))
}

test "a wall, a corner or stairs join nothing" {
  flight = turned(room(100, 20, 6, 30, kind: staircase(1, :east)), :west)
  expect clash_in([turned(den, :east), flight, study, room(-50, -50, 50, 50)], :south) is none
}

test "rooms that have the same pile can be joined, and then the plan's is free" {
  var plan = plan_of([turned(den, :east), door, turned(study, :east)])
  plan.set_pile(each(Direction.all))
  expect plan.areas.map(area => area.pile) == [some(:east), none, some(:east)]
}

test "the plan's pile can't turn a room away from one that keeps its own" {
  var plan = plan_of([turned(den, :south), door, study])
  expect plan.set_pile(each(Direction.north, :east, :west)) fails Refusal.piles_differ(_, _, _, _)
  expect plan.pile == :south
}

test "a plan reads back with its piles, unless joined ones differ or a doorway has one" {
  plan = plan_of([turned(den, :east), door, turned(study, :east)])
  saved = json.encode(plan)
  expect json.try_decode<Plan>(saved) == plan
  for (good, bad) in [
    (`"bottom":100},"pile":"east"}]`, `"bottom":100}}]`),
    (`"bottom":50}`, `"bottom":50},"pile":"east"`),
    (`"east"`, `"up"`),
  ] {
    expect json.try_decode<Plan>(saved.replace(good, bad)) is none
  }
}

test "piles clash just when you can walk between two rooms that run different ways" (seed: u32) {
  var dice = random.new(seed +% 2)
  (usual, odd) = (Direction.all[dice.below(4)], Direction.all[dice.below(4)])
  var areas = rough_plan(seed).areas
  for edit area in areas {
    if dice.below(2) == 0 {
      area = Area { ..area, kind: :doorway }
    } else if area.kind != :doorway and dice.below(4) > 0 {
      area = turned(area, if dice.below(5) > 0 { usual } else { odd })
    }
  }

  pile = each(Direction.all)
  expect (clash_in(areas, pile) is not none) == areas.any(start => {
    rooms = walk_from(start, areas).filter(area => area.kind != :doorway)
    Set.of(rooms.map(area => area.pile else pile)).size > 1
  })
}

test "a choice goes to just the rooms and closets that you can walk to, and stairs keep their own" (
  seed: u32,
  pile: Direction?,
) {
  start = with_any_piles(rough_plan(seed), seed)
  for index, chosen in start.areas {
    if chosen.kind == :doorway { continue }
    var plan = copy start
    plan.set_area_pile(index, pile)
    floor = walk_from(chosen, start.areas).filter(area => area.kind != :doorway)
    expect plan.areas == start.areas.map(it => if floor.has(it) { Area { ..it, pile } } else { it })
    expect clash_in(plan.areas, plan.pile) is none and plan.pins == start.pins
  }
}
