import json
import ./sketches { pin, plan_of, rect, room, staircase, walkway }

test "areas may touch, but not overlap" {
  var plan = plan_of([room(0, 0, 100, 100), room(100, 0, 50, 50)])
  expect plan.add_area(room(149, 49, 50, 50)) fails Refusal.overlap("Room at 100,0")
  expect plan.replace_area(0, room(0, 0, 101, 100)) fails Refusal.overlap("Room at 100,0")
  plan.replace_area(0, room(-1, 0, 101, 100))
  expect plan.areas.map(area => area.rect.left) == [-1, 100]
}

test "an area has to have a sensible size" {
  expect Area("Den", :room, rect(0, 0, 1, 50)) fails Refusal.too_small
  expect Area("Den", :room, rect(0, 0, -50, -50)) fails Refusal.too_small
  expect Area("Den", :room, rect(0, 0, 2401, 50)) fails Refusal.too_large
  expect Area("Den", :room, rect(9990, 0, 50, 50)) fails Refusal.off_the_sheet
  expect Area("Den", staircase(13, :east), rect(0, 0, 50, 200)) fails Refusal.shallow_steps
}

test "a room that moves takes its seams along, and no others" {
  pins = [pin(:vertical, 40, 10), pin(:vertical, 240, 10)]
  var plan = plan_of([room(0, 0, 100, 100), room(200, 0, 100, 100)], pins: pins)
  plan.replace_area(0, room(10, 500, 100, 100))
  expect plan.pins == [pin(:vertical, 50, 510), pins[1]]
}

test "a seam stays put as its room is resized, and goes with its floor" {
  pins = [pin(:vertical, 40, 10), pin(:vertical, 80, 10)]
  var plan = plan_of([room(0, 0, 100, 100)], pins: pins)
  plan.replace_area(0, room(40, 0, 60, 100))
  expect plan.pins == [pins[1]]
  plan.remove(:area(0))
  expect plan.pins.is_empty()
}

test "a full plan takes no more" {
  var plan = plan_of(List.filled_by(max_parts, i => room(i * 10, 0, 10, 10)))
  expect plan.add_area(room(0, 50, 10, 10)) fails Refusal.plan_full
  for _ in 0..100 {
    plan.add_pin(pin(:vertical, 5, 5))
    plan.add_walkway(walkway(0, 0, 9, 9))
  }

  expect plan.add_pin(pin(:vertical, 5, 5)) fails Refusal.plan_full
  expect plan.add_walkway(walkway(0, 0, 9, 9)) fails Refusal.plan_full
}

test "a plan reads back, unless its rooms overlap" {
  plan = plan_of([room(0, 0, 100, 100), room(120, 0, 40, 100, kind: staircase(9, :north))])
  saved = json.encode(plan)
  expect json.try_decode<Plan>(saved) == plan
  expect json.try_decode<Plan>(saved.replace(`"left":120`, `"left":99`)) is none
}

// The proofs rest on these limits. Past some of them, no strip of a step would fit the roll.
test "a plan that's past a limit can't be opened" {
  saved = json.encode(plan_of([room(0, 0, 40, 100, kind: staircase(9, :north))]))
  for (good, bad) in [
    (`"roll_width":144`, `"roll_width":71`),
    (`"trim":3`, `"trim":21`),
    (`"trim":3`, `"trim":-1`),
    (`"riser":8`, `"riser":31`),
    (`"steps":9`, `"steps":0`),
    (`"steps":9`, `"steps":26`),
    (`"right":40`, `"right":1`),
    (`"right":40`, `"right":2401`),
  ] {
    expect json.try_decode<Plan>(saved.replace(good, bad)) is none
  }
}

test "a seam that still crosses a shortened room is kept, wherever it was pinned" {
  var plan = plan_of([room(0, 0, 100, 100)], pins: [pin(:vertical, 40, 90)])
  plan.replace_area(0, room(0, 0, 100, 60))
  expect plan.pins == [pin(:vertical, 40, 59)]
}
