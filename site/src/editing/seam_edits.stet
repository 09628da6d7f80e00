// Placing and moving seams.
import ../rules/carpet { pile_of }
import ../rules/expanses { barriers_in, expanses }
import ../rules/geometry { Axis, Line, Point, Span }
import ../rules/parts { Area, Pin, Refusal }
import ../rules/patches { covers }
import ../rules/pieces { divide }
import ../rules/placing { full_widths }
import ../rules/plan { Plan }
import ../rules/runs
import ../rules/seams { find_seams }
import ./snapping { snap }

// A pin for a seam that's already there, as near to the point as it can be.
pub fn pin_on(line: Line, near: Point) -> Pin {
  along = near.along(line.axis).clamp(line.span.from, line.span.to - 1)
  Pin { axis: line.axis, at: Point.on(line.axis, along, line.at) }
}

// The places where this seam would use the roll's whole width, or would line up with a corner.
pub fn natural_places(plan: Plan, index: Size) -> List<Int> {
  pin = plan.pins[index]
  var without = copy plan
  without.remove(:pin(index))
  whole = expanses(without)
  held = whole.find_where(region => covers(region, pin.at)) else return []
  expanse = whole[held]
  corners =
    expanse.patches.map(patch => patch.rect.across(pin.axis)).flat_map(span => [span.from, span.to])
  if pin.axis != pile_of(plan, expanse).axis { return corners }
  if plan.pattern.across > 0 {
    return full_widths(without, whole, held, barriers_in(without)) + corners
  }

  Span { from, to } = expanse.bounds().across(pin.axis)
  usable = plan.roll_width - 2 * plan.trim
  [from + usable, to - usable] + corners
}

pub fn leeway(plan: Plan, index: Size) -> Span {
  runs.leeway(plan, plan.pins[index], barriers_in(plan))
}

// The pin follows the pointer along the seam too, which is how a seam gets into the next room. If
// there's no floor under the pointer, the seam stays in its own room.
pub fn drag_seam(edit plan: Plan, index: Size, from: Point, to: Point) {
  pin = plan.pins[index]
  step = plan.units.usual().grid / 2
  dragged = pin.at.plus(to.minus(from)).across(pin.axis)
  at = snap(dragged, step, magnets: natural_places(plan, index), reach: step)
  places = [to, pin.at].map(point => Point.on(pin.axis, point.along(pin.axis), at))
  place = places.first_where(point => plan.has_room_for(pin.axis, point)) else fail Refusal.no_floor
  plan.replace_pin(index, Pin { ..pin, at: place })
}

pub fn move_seam_to(edit plan: Plan, index: Size, at: Int) {
  pin = plan.pins[index]
  place = Point.on(pin.axis, pin.at.along(pin.axis), at)
  if not plan.has_room_for(pin.axis, place) { fail Refusal.no_floor }
  plan.replace_pin(index, Pin { ..pin, at: place })
}

// The area that a seam is measured in, and the stretch of the seam that it holds.
pub data Tape { area: Area, stretch: Line }

// Goes by the floor just west or north of the seam. It's none for a file's seam that has no floor.
pub fn Tape.of(plan: Plan, index: Size) -> Tape? {
  run = runs.pinned_runs(plan)[index]
  plan.areas
    .filter(area => area.rect.across(run.axis).has(run.at - 1))
    .map(area => Tape {
      area,
      stretch: Line { ..run, span: run.span.shared_with(area.rect.along(run.axis)) },
    })
    .filter(tape => tape.stretch.span.length() > 0)
    .min_by(tape => (-tape.stretch.span.length(), tape.stretch.span.from))
}

// From the area's west or north side to its other one.
pub fn Tape.span(self) -> Span { @area.rect.across(@stretch.axis) }
pub fn Tape.distance(self) -> Int { @stretch.at - @span().from }

// The seam is taken by its middle, so where it was last held makes no difference.
pub fn set_distance(edit plan: Plan, index: Size, distance: Int) {
  tape = Tape.of(plan, index) else fail Refusal.no_floor
  if distance == tape.distance() { return }
  if not 1 <= distance <= tape.span().length() { fail Refusal.no_floor }
  stretches = runs.floored_stretches(plan, Line { ..tape.stretch, at: tape.span().from + distance })
  longest = stretches.max_by(stretch => stretch.span.length()) else fail Refusal.no_floor
  plan.replace_pin(index, Pin { axis: longest.axis, at: longest.middle() })
}

// Any forced seam that the new one runs into is pinned first, so that the new one stops there. That
// lets a cross seam divide a fill strip, and leave the wide piece beside it whole.
pub fn add_seam(edit plan: Plan, axis: Axis, near: Point) {
  at = Point.on(axis, near.along(axis), snap(near.across(axis), plan.units.usual().grid / 2))
  if not plan.has_room_for(axis, at) { fail Refusal.no_floor }
  pin = Pin { axis, at }

  forced = find_seams(plan, divide(plan)).filter(seam => seam.pin is none).map(seam => seam.line)
  run = runs.run_from(plan, pin, barriers_in(plan) + forced)
  for line in forced {
    is_at_an_end = line.at == run.span.from or line.at == run.span.to
    if line.axis != axis and is_at_an_end and line.span.surrounds(run.at) {
      plan.add_pin(pin_on(line, at))
    }
  }

  plan.add_pin(pin)
}
