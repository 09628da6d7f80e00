import ../rules/gaps { narrow_gap }
import ../rules/plan { max_parts }
import ../rules/sketches {
  Sketch, patterned, pin, plan_of, room, rough_plan, straight, turned, with_any_pattern,
}

const two_rooms =
  plan_of([room(1, 0, 180, 100), room(0, 106, 300, 100)], pins: [pin(:vertical, 90, 50)])

fn dragged_to(x: Int, y: Int) -> Pin {
  var plan = two_rooms
  drag_seam(edit plan, 0, Point { x: 90, y: 50 }, Point { x, y })
  plan.pins[0]
}

test "a seam snaps to three inches, and to a full width from either wall" {
  expect [100, 137, 45].map(x => dragged_to(x, 50).at.x) == [99, 139, 43]
}

test "a seam follows the pointer into another room, but not into a wall" {
  expect dragged_to(240, 150) == pin(:vertical, 240, 150)
  expect dragged_to(60, 103) == pin(:vertical, 60, 50)
  expect dragged_to(240, 50) fails Refusal.no_floor
}

test "pinning a forced seam where it is leaves the seam there" (sketch: Sketch, which: u8) {
  pin_a_forced_seam(sketch.plan(), which)
}

test "pinning a seam that a thin wall forces leaves the seam there" (seed: u32, which: u8) {
  pin_a_forced_seam(rough_plan(seed), which)
}

fn pin_a_forced_seam(take plan: Plan, which: u8) {
  forced = find_seams(plan, divide(plan)).filter(seam => seam.pin is none)
  line = forced.get(which % max(forced.size, 1))?.line else return
  plan.add_pin(pin_on(line, line.middle())) catch :plan_full { return }
  expect find_seams(plan, divide(plan))
    .any(seam => seam.pin == plan.pins.size - 1 and seam.line.overlaps(line))
}

test "a typed distance puts the seam that far into its area, or is refused" (
  seed: u32,
  distance: u8,
) {
  start = rough_plan(seed)
  for index in 0..start.pins.size {
    tape = Tape.of(start, index) else panic("a seam has floor")
    (axis, rect) = (tape.stretch.axis, tape.area.rect)
    typed = Int(distance) % (rect.across(axis).length() + 2)
    var plan = copy start
    set_distance(edit plan, index, typed) catch _ {
      expect not 0 < typed < rect.across(axis).length() and plan == start
      continue
    }

    run = runs.pinned_runs(plan)[index]
    expect run.at == rect.across(axis).from + typed
    expect rect.across(axis).has(run.at - 1) and run.span.overlaps(rect.along(axis))
  }
}

test "a typed distance can put a seam across a door in the far wall" {
  var plan = plan_of([room(0, 0, 120, 120), room(120, 80, 6, 30, kind: :doorway)], pins: [
    pin(:vertical, 60, 9),
  ])
  set_distance(edit plan, 0, 120)
  expect plan.pins == [pin(:vertical, 120, 95)]
}

test "past another seam, a typed distance lands in the same strip wherever the seam was held" {
  others = [pin(:vertical, 60, 9), pin(:horizontal, 90, 30)]
  var plan = plan_of([room(0, 0, 120, 120)], pins: others + [pin(:vertical, 30, each(9, 100))])
  set_distance(edit plan, 2, 90)
  expect runs.pinned_runs(plan)[2].span == Span { from: 30, to: 120 }
}

fn snapped(take plan: Plan, index: Size, x: Int) -> Int {
  held = plan.pins[index].at
  drag_seam(edit plan, index, held, Point { ..held, x })
  plan.pins[index].at.x
}

// The first piece takes the whole roll, so the second starts 13" across it.
test "a seam snaps to the width that the pattern leaves it, from either side" {
  pins = [pin(:vertical, 138, 9), pin(:vertical, 200, 9)]
  plan = patterned(plan_of([room(0, 0, 305, 100)], pins: pins), pattern: straight(48, 25))
  expect [262, 176, 168].map(x => snapped(plan, 1, x)) == [263, 175, 168]
}

test "a seam that's alone in its group still snaps to a full width from either wall" {
  expect [100, 137, 45].map(x => snapped(patterned(two_rooms), 0, x)) == [99, 139, 43]
}

test "in a turned room, it's a seam along that room's pile that snaps to a full width" {
  pins = [pin(:vertical, 90, 9), pin(:horizontal, 9, 90)]
  plain = plan_of([turned(room(1, 1, 180, 180), :east)], pins: pins)
  plan = each(plain, patterned(plain, pattern: straight(48, 1)))
  expect natural_places(plan, 0).all(x => x is 1 | 90 | 181)
  expect natural_places(plan, 1).has(139) and natural_places(plan, 1).has(43)
}

test "a seam can snap back to the dashed one that it was pinned on" (sketch: Sketch, seed: u32) {
  var plan = with_any_pattern(sketch.plan(), seed)
  if plan.pattern.across == 0 or plan.pins.size == max_parts { return }

  // A narrow slot's dashed seam has nothing to do with the roll's width, and isn't snapped to.
  if expanses(plan).any(expanse => narrow_gap(expanse, 2 * plan.trim) is not none) { return }
  dashed = find_seams(plan, divide(plan)).filter(seam => seam.pin is none).map(seam => seam.line)
  first = dashed.min_by(line => line.at) else return

  // A riser that's over the roll's edge moves its seam back onto the tread.
  if plan.areas.any(area => area.flight() is not none and area.rect.has(first.start())) { return }
  plan.add_pin(pin_on(first, first.middle()))
  expect natural_places(plan, plan.pins.size - 1).has(first.at)
}
