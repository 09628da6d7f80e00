import json
import random
import ./runs { pinned_runs }
import ./parts { Flight }
import ./sketches {
  half_drop, patterned, pin, plan_of, rect, room, rough_plan, staircase, straight, walkway,
}

test "areas may touch, but not overlap" {
  var plan = plan_of([room(0, 0, 100, 100), room(100, 0, 50, 50)])
  expect plan.add_area(room(149, 49, 50, 50)) fails Refusal.overlap("Room at 100,0")
  expect plan.replace_area(0, room(0, 0, 101, 100)) fails Refusal.overlap("Room at 100,0")
  plan.replace_area(0, room(-1, 0, 101, 100))
  expect plan.areas.map(area => area.rect.left) == [-1, 100]
}

test "an area has to have a sensible size" {
  expect Area("Den", :room, rect(0, 0, 1, 50)) fails Refusal.too_small
  expect Area("Den", :room, rect(0, 0, -50, -50)) fails Refusal.too_small
  expect Area("Den", :room, rect(0, 0, 2401, 50)) fails Refusal.too_large
  expect Area("Den", :room, rect(9990, 0, 50, 50)) fails Refusal.off_the_sheet
  expect Area("Den", staircase(13, :east), rect(0, 0, 50, 200)) fails Refusal.shallow_steps
}

test "a room that moves takes its seams along, and no others" {
  pins = [pin(:vertical, 40, 10), pin(:vertical, 240, 10)]
  var plan = plan_of([room(0, 0, 100, 100), room(200, 0, 100, 100)], pins: pins)
  plan.replace_area(0, room(10, 500, 100, 100))
  expect plan.pins == [pin(:vertical, 50, 510), pins[1]]
}

test "a seam stays put as its room is resized, and goes with its floor" {
  pins = [pin(:vertical, 40, 10), pin(:vertical, 80, 10)]
  var plan = plan_of([room(0, 0, 100, 100)], pins: pins)
  plan.replace_area(0, room(40, 0, 60, 100))
  expect plan.pins == [pins[1]]
  plan.remove(:area(0))
  expect plan.pins.is_empty()
}

test "a full plan takes no more" {
  var plan = plan_of(List.filled_by(max_parts, i => room(i * 10, 0, 10, 10)))
  expect plan.add_area(room(0, 50, 10, 10)) fails Refusal.plan_full
  for _ in 0..100 {
    plan.add_pin(pin(:vertical, 5, 5))
    plan.add_walkway(walkway(0, 0, 9, 9))
  }

  expect plan.add_pin(pin(:vertical, 5, 5)) fails Refusal.plan_full
  expect plan.add_walkway(walkway(0, 0, 9, 9)) fails Refusal.plan_full
}

test "a plan reads back, unless its rooms overlap" {
  plan = plan_of([room(0, 0, 100, 100), room(120, 0, 40, 100, kind: staircase(9, :north))])
  saved = json.encode(plan)
  expect json.try_decode<Plan>(saved) == plan
  expect json.try_decode<Plan>(saved.replace(`"left":120`, `"left":99`)) is none
}

// The proofs rest on these limits. Past some of them, no strip of a step would fit the roll.
test "a plan that's past a limit can't be opened" {
  saved = json.encode(plan_of([room(0, 0, 40, 100, kind: staircase(9, :north))]))
  for (good, bad) in [
    (`"roll_width":144`, `"roll_width":71`),
    (`"trim":3`, `"trim":21`),
    (`"trim":3`, `"trim":-1`),
    (`"riser":8`, `"riser":31`),
    (`"steps":9`, `"steps":0`),
    (`"steps":9`, `"steps":26`),
    (`"right":40`, `"right":1`),
    (`"right":40`, `"right":2401`),
  ] {
    expect json.try_decode<Plan>(saved.replace(good, bad)) is none
  }
}

test "a seam that still crosses a shortened room is kept, wherever it was pinned" {
  var plan = plan_of([room(0, 0, 100, 100)], pins: [pin(:vertical, 40, 90)])
  plan.replace_area(0, room(0, 0, 100, 60))
  expect plan.pins == [pin(:vertical, 40, 30)]
}

test "a file's seam that has no floor doesn't appear when a room grows under it" {
  saved = json.encode(plan_of([room(0, 0, 100, 100)], pins: [pin(:vertical, 40, 90)]))
  var plan = json.decode<Plan>(saved.replace(`"y":90`, `"y":150`))
  expect plan.pins == [pin(:vertical, 40, 150)]
  plan.replace_area(0, room(0, 0, 100, 200))
  expect plan.pins.is_empty()
}

// The unbroken stretches of these inches that have floor on both sides, found one inch at a time.
fn stretches_among(plan: Plan, axis: Axis, inches: [Point]) -> List<List<Point>> {
  var stretches = List<List<Point>>()
  for inch in inches.filter(it => plan.has_room_for(axis, it)) {
    if stretches.last()?.last() == inch.minus(Point.on(axis, 1, 0)) {
      stretches[stretches.size - 1].push(inch)
    } else {
      stretches.push([inch])
    }
  }

  stretches
}

// Where README.md lets a seam be held after an edit. With no such place, it has to go.
fn places_for(held: Pin, run: Line, was: Rect, now: Rect?, edited: Plan) -> List<Point> {
  axis = held.axis
  inches = List.filled_by(run.span.length(), inch => Point.on(axis, run.span.from + inch, run.at))
  var (followed, stretches) = (Point { ..held.at }, stretches_among(edited, axis, inches))
  if now is some(after)
      and was.has(held.at)
      and (after.width(), after.height()) == (was.width(), was.height()) {
    shift = Point { x: after.left - was.left, y: after.top - was.top }
    followed = followed.plus(shift)
    taken_along = inches.filter(inch => was.has(inch)).map(inch => inch.plus(shift))
    stretches += stretches_among(edited, axis, taken_along)
  }

  if edited.has_room_for(axis, followed) { return [followed] }
  stretches.min_by(it => (-it.size, it[0].along(axis), it[0].across(axis))) else []
}

// Seams are at risk where areas meet, so this adds one at each such place.
fn seamed_plan(seed: u32) -> Plan {
  var plan = rough_plan(seed)
  for a in copy plan.areas {
    for b in copy plan.areas {
      border = a.rect.border_with(b.rect) else continue
      at = if a.rect.has(border.start()) { border.start() } else { border.middle() }
      plan.add_pin(Pin { axis: border.axis, at }) catch :plan_full { return plan }
    }
  }

  plan
}

test "any edit of an area keeps each seam that has floor, on its longest stretch" (seed: u32) {
  set_time_limit(120s)
  start = seamed_plan(seed)
  var dice = random.new(seed)
  for index, area in start.areas {
    (side, by) = (Direction.all[dice.below(4)], dice.below(41) - 20)
    slid = area.rect.moved(Point.on(side.axis, by, 0))
    for now in [none, some(slid), some(area.rect.stretched(side, by))] {
      var plan = copy start
      match now {
        some(after) => plan.replace_area(index, Area(area.name, area.kind, after)) catch _ {
          continue
        }
        none => plan.remove(:area(index))
      }

      var allowed = List<List<Pin>>()
      for at, run in pinned_runs(start) {
        places = places_for(start.pins[at], run, area.rect, now, plan)
        if not places.is_empty() { allowed.push(places.map(it => pin(run.axis, it.x, it.y))) }
      }

      expect plan.pins.size == allowed.size
      for at, kept in plan.pins { expect allowed[at].has(kept) }
    }
  }
}

test "a repeat can be up to 6' or 2 m" {
  var inches = Plan(:imperial), centimeters = Plan(:metric)
  inches.set_pattern(straight(72, 72))
  centimeters.set_pattern(straight(200, 200))
  expect inches.set_pattern(
    each(straight(73, 0), straight(0, 73))
  ) fails Refusal.repeat_out_of_range
  expect inches.pattern == straight(72, 72)
}

test "a half drop needs both repeats, and an even one along" {
  expect Pattern(27, 36, true) fails Refusal.odd_drop
  expect Pattern(48, 0, true) fails Refusal.drop_without_repeats
  expect Pattern(0, 36, true) fails Refusal.drop_without_repeats
  expect Pattern(28, 27, true) == half_drop(28, 27) and Pattern(27, 0, false) == straight(27, 0)
}

test "a repeat across, twice the trim and the tallest riser have to fit the roll together" {
  var plan = patterned(plan_of([room(0, 0, 100, 100)]), pattern: straight(48, 68))
  flight = room(200, 0, 36, 120, kind: staircase(12, :south))
  expect plan.set_roll_width(72) fails Refusal.roll_too_narrow(74)
  plan.set_roll_width(74)
  expect plan.add_area(flight) fails Refusal.roll_too_narrow(82)
  plan.set_roll_width(82)
  plan.add_area(flight)

  full = copy plan
  taller = Area { ..flight, kind: :stairs(Flight { steps: 12, riser: 9, down: :south }) }
  expect plan.replace_area(1, taller) fails Refusal.roll_too_narrow(83)
  expect plan.set_trim(4) fails Refusal.roll_too_narrow(84)
  expect plan.set_pattern(straight(48, 69)) fails Refusal.roll_too_narrow(83)
  expect plan.set_roll_width(81) fails Refusal.roll_too_narrow(82)
  expect plan == full
}

test "a plan reads back with its pattern, unless that breaks a rule" {
  var plan = patterned(
    plan_of([room(0, 0, 40, 100, kind: staircase(9, :north))]),
    pattern: half_drop(48, 68),
  )
  plan.matches_under_doors = false
  saved = json.encode(plan)
  expect json.try_decode<Plan>(saved) == plan
  for (good, bad) in [
    (`"along":48`, `"along":4.5`),
    (`"along":48`, `"along":84`),
    (`"along":48`, `"along":27`),
    (`"across":68`, `"across":0`),
    (`"across":68`, `"across":-1`),
    (`"roll_width":144`, `"roll_width":81`),
  ] {
    expect json.try_decode<Plan>(saved.replace(good, bad)) is none
  }
}
