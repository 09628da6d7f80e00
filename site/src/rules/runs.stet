// How far a seam runs from its pin. It crosses any number of connected rooms, and stops at a wall,
// at stairs, or at a seam that was there first.
import ./geometry { Line, Span, merged }
import ./parts { Pin }
import ./plan { Plan }
import ./stairs

// A run is empty if its pin has no floor on one side.
pub fn run_from(plan: Plan, pin: Pin, stops: [Line]) -> Line {
  (start, at) = (pin.at.along(pin.axis), pin.at.across(pin.axis))
  floor = floor_through(plan, pin, at).shared_with(floor_through(plan, pin, at - 1))
  crossing = stops.filter(stop => stop.axis != pin.axis and stop.span.from <= at <= stop.span.to)
  Line { axis: pin.axis, at, span: cut_short(floor, start, crossing) }
}

// How far the pin could move sideways before it met a wall or one of the stops.
pub fn leeway(plan: Plan, pin: Pin, stops: [Line]) -> Span {
  (along, at) = (pin.at.along(pin.axis), pin.at.across(pin.axis))
  beside = stops.filter(stop => stop.axis == pin.axis and stop.span.has(along) and stop.at != at)
  cut_short(floor_through(plan, Pin { ..pin, axis: pin.axis.other() }, along), at, beside)
}

// The part of the span that can be reached from `start` without crossing a stop.
fn cut_short(take span: Span, start: Int, stops: [Line]) -> Span {
  for stop in stops {
    if stop.at <= start {
      span.from = max(span.from, stop.at)
    } else {
      span.to = min(span.to, stop.at)
    }
  }

  span
}

// The unbroken floor that passes the pin, in the row or column that begins at `at`.
fn floor_through(plan: Plan, pin: Pin, at: Int) -> Span {
  start = pin.at.along(pin.axis)
  crossed = plan.areas.filter(area => area.rect.across(pin.axis).has(at))
  stretches = merged(crossed.map(area => area.rect.along(pin.axis)))
  stretches.first_where(span => span.has(start)) else Span { from: start, to: start }
}

// The run of each pin, in the plan's order. Seams across doorways count as the first, or one that's
// dragged through a doorway would cut the doorway's own seam short, and join the two rooms.
pub fn pinned_runs(plan: Plan) -> List<Line> {
  var stops = plan.areas.flat_map(stairs.tucks)
  var runs = plan.pins.map(pin => run_from(plan, pin, stops))
  is_first = runs.map(run => is_in_doorway(plan, run))
  for index, run in runs {
    if is_first[index] { stops.push(run) }
  }

  for index, pin in plan.pins {
    if is_first[index] { continue }
    runs[index] = run_from(plan, pin, stops)
    stops.push(runs[index])
  }

  runs
}

pub fn is_in_doorway(plan: Plan, line: Line) -> Bool {
  plan.areas.any(area => area.kind == :doorway and area.rect.holds(line.rect()))
}
