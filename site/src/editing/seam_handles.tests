import ../rules/parts { Refusal }
import ../rules/sketches { line, pin, plan_of, room }

const floor = [room(0, 0, 300, 120)]
const pins = [pin(:vertical, 30, 60), pin(:vertical, 60, 60)]
const pressed = Point { x: 199, y: 40 }

test "taking hold of a forced seam pins it where it was pressed" {
  plan = plan_of(floor, pins: pins)
  handles = forced_handles(Estimate.of(plan))
  expect handles.map(handle => (handle.line(), handle.part()))
    == [(line(:vertical, 198, 0, 120), none)]
  held = handles[0].take_hold(plan, pressed)
  expect held?.base.pins == pins[..] + [pin(:vertical, 198, 40)] and held?.grip == :part(:pin(2))
}

test "a forced seam can't be taken hold of in a plan that has no room for another pin" {
  full = plan_of(floor, pins: List.filled(100, pins[1]))
  expect forced_handles(Estimate.of(full))[0].take_hold(full, pressed) fails Refusal.plan_full
}

test "a pinned seam's handle finds its pin after the pins are renumbered, unless it has gone" {
  handles = pinned_handles(plan_of(floor, pins: pins))
  edited = plan_of(floor, pins: pins[1..])
  expect handles.map(handle => handle.take_hold(edited, pressed)?.grip)
    == [none, some(:part(:pin(0)))]
}

test "only a pinned seam can be the selected one" {
  plan = plan_of(floor, pins: pins)
  handles = Estimate.of(plan).seams.filter_map(seam => SeamHandle.of(plan, seam))
  expect handles.map(handle => handle.is_selected(:pin(1))) == [false, true, false]
  expect not handles.any(handle => handle.is_selected(none))
}
