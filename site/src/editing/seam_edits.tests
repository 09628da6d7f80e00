import ../rules/sketches { Sketch, pin, plan_of, room, rough_plan }

const two_rooms =
  plan_of([room(1, 0, 180, 100), room(0, 106, 300, 100)], pins: [pin(:vertical, 90, 50)])

fn dragged_to(x: Int, y: Int) -> Pin {
  var plan = two_rooms
  drag_seam(edit plan, 0, Point { x: 90, y: 50 }, Point { x, y })
  plan.pins[0]
}

test "a seam snaps to three inches, and to a full width from either wall" {
  expect [100, 137, 45].map(x => dragged_to(x, 50).at.x) == [99, 139, 43]
}

test "a seam follows the pointer into another room, but not into a wall" {
  expect dragged_to(240, 150) == pin(:vertical, 240, 150)
  expect dragged_to(60, 103) == pin(:vertical, 60, 50)
  expect dragged_to(240, 50) fails Refusal.no_floor
}

test "pinning a forced seam where it is leaves the seam there" (sketch: Sketch, which: u8) {
  pin_a_forced_seam(sketch.plan(), which)
}

test "so does pinning one that a thin wall forces" (seed: u32, which: u8) {
  pin_a_forced_seam(rough_plan(seed), which)
}

fn pin_a_forced_seam(take plan: Plan, which: u8) {
  forced = find_seams(plan, divide(plan)).filter(seam => seam.pin is none)
  line = forced.get(which % max(forced.size, 1))?.line else return
  plan.add_pin(pin_on(line, line.middle())) catch :plan_full { return }
  expect find_seams(plan, divide(plan))
    .any(seam => seam.pin == plan.pins.size - 1 and seam.line.overlaps(line))
}
