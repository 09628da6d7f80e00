// How far a seam runs from its pin. It crosses any number of connected rooms, and stops at a wall,
// at stairs, or at a seam that was there first.
import ./geometry { Axis, Line, Span, are_separate, lies_in, merged }
import ./parts { Pin }
import ./plan { Plan }
import ./stairs

spec fn has_floor_beside(plan: Plan, line: Line, along: Int) -> Bool {
  is_floor_at(plan, line.axis, along, line.at) and is_floor_at(plan, line.axis, along, line.at - 1)
}

pub spec fn has_some_floor(plan: Plan, line: Line) -> Bool {
  any along in line.span.from..line.span.to { has_floor_beside(plan, line, along) }
}

spec fn is_floor_at(plan: Plan, axis: Axis, along: Int, across: Int) -> Bool {
  any area in plan.areas {
    area.rect.along(axis).has(along) and area.rect.across(axis).has(across)
  }
}

// The stop comes in from the side, and meets the line at this place.
spec fn meets(stop: Line, line: Line, along: Int) -> Bool {
  stop.axis != line.axis and stop.at == along and stop.span.from <= line.at <= stop.span.to
}

// The run goes through the pin, has floor on both sides, and only ends at a wall or one of the
// stops.
pub spec fn is_run_of(plan: Plan, pin: Pin, run: Line, stops: [Line]) -> Bool {
  Span { from, to } = run.span
  if run.axis != pin.axis or run.at != pin.at.across(pin.axis) { return false }
  if not has_floor_beside(plan, run, pin.at.along(pin.axis)) { return to <= from }
  run.span.has(pin.at.along(pin.axis))
    and (every along in from..to { has_floor_beside(plan, run, along) })
    and (not has_floor_beside(plan, run, from - 1) or any stop in stops { meets(stop, run, from) })
    and (not has_floor_beside(plan, run, to) or any stop in stops { meets(stop, run, to) })
}

// A run is empty if its pin has no floor on one side.
pub fn run_from(plan: Plan, pin: Pin, stops: [Line]) -> Line {
  claim is_run_of(plan, pin, result, stops)
  claim every stop in stops {
    not (result.span.surrounds(stop.at) and meets(stop, result, stop.at))
  }

  (start, at) = (pin.at.along(pin.axis), pin.at.across(pin.axis))
  floor = floor_through(plan, pin, at).shared_with(floor_through(plan, pin, at - 1))
  crossing = stops.filter(stop => stop.axis != pin.axis and stop.span.from <= at <= stop.span.to)
  Line { axis: pin.axis, at, span: cut_short(floor, start, crossing) }
}

// How far the pin could move sideways before it met a wall or one of the stops.
pub fn leeway(plan: Plan, pin: Pin, stops: [Line]) -> Span {
  (along, at) = (pin.at.along(pin.axis), pin.at.across(pin.axis))
  beside = stops.filter(stop => stop.axis == pin.axis and stop.span.has(along) and stop.at != at)
  cut_short(floor_through(plan, Pin { ..pin, axis: pin.axis.other() }, along), at, beside)
}

// The part of the span that can be reached from `start` without crossing a stop.
fn cut_short(take span: Span, start: Int, stops: [Line]) -> Span {
  claim result.from >= old span.from and result.to <= old span.to
  claim result.from == old span.from
    or any stop in stops { stop.at == result.from and stop.at <= start }
  claim result.to == old span.to or any stop in stops { stop.at == result.to and stop.at > start }
  claim every stop in stops { not result.surrounds(stop.at) }

  for stop in stops {
    if stop.at <= start {
      span.from = max(span.from, stop.at)
    } else {
      span.to = min(span.to, stop.at)
    }
  }

  span
}

// The unbroken floor that passes the pin, in the row or column that begins at `at`.
fn floor_through(plan: Plan, pin: Pin, at: Int) -> Span {
  claim result.has(pin.at.along(pin.axis))
    == is_floor_at(plan, pin.axis, pin.at.along(pin.axis), at)
  claim every along in result.from..result.to { is_floor_at(plan, pin.axis, along, at) }
  claim if result.has(pin.at.along(pin.axis)) {
    not is_floor_at(plan, pin.axis, result.from - 1, at)
      and not is_floor_at(plan, pin.axis, result.to, at)
  } else {
    result.from == result.to
  }

  start = pin.at.along(pin.axis)
  floor_along(plan, pin.axis, at).first_where(span => span.has(start))
    else Span { from: start, to: start }
}

// All the floor in the row or column that begins at `at`.
fn floor_along(plan: Plan, axis: Axis, at: Int) -> List<Span> {
  claim every along: Int { lies_in(result, along) == is_floor_at(plan, axis, along, at) }
  claim are_separate(result)

  crossed = plan.areas.filter(area => area.rect.across(axis).has(at))
  merged(crossed.map(area => area.rect.along(axis)))
}

// The unbroken stretches of the line that have floor on both sides.
pub fn floored_stretches(plan: Plan, line: Line) -> List<Line> {
  claim if has_some_floor(plan, line) { result.size > 0 }
  claim every stretch in result { plan.has_room_for(stretch.axis, stretch.middle()) }

  spans = common(
    floor_along(plan, line.axis, line.at - 1),
    floor_along(plan, line.axis, line.at),
    line.span,
  )
  prove every span in spans { lies_in(spans, span.middle()) }
  spans.map(span => Line { ..line, span })
}

// The parts of `whole` that are in both lists.
fn common(ones: [Span], others: [Span], whole: Span) -> List<Span> {
  claim every at: Int {
    lies_in(result, at) == (whole.has(at) and lies_in(ones, at) and lies_in(others, at))
  }

  claim every span in result { span.from < span.to }

  var spans = List<Span>()
  for one in ones {
    for other in others {
      span = whole.shared_with(one).shared_with(other)
      if span.from < span.to { spans.push(span) }
    }
  }

  spans
}

pub fn tucks_in(plan: Plan) -> List<Line> { plan.areas.flat_map(stairs.tucks) }

// The run of each pin, in the plan's order. Seams across doorways count as the first, or one that's
// dragged through a doorway would cut the doorway's own seam short, and join the two rooms.
pub fn pinned_runs(plan: Plan) -> List<Line> {
  claim result.size == plan.pins.size
  claim every index, pin in plan.pins {
    is_run_of(plan, pin, result[index], tucks_in(plan) + result)
  }

  var stops = tucks_in(plan)
  var runs = plan.pins.map(pin => run_from(plan, pin, stops))
  is_first = runs.map(run => is_under_a_door(plan, run))
  for index, run in runs {
    if is_first[index] { stops.push(run) }
  }

  for index, pin in plan.pins {
    invariant every stop in stops {
      tucks_in(plan).has(stop)
        or any at in 0..runs.size { (is_first[at] or at < index) and runs[at] == stop }
    }

    invariant every at in 0..runs.size { is_run_of(plan, plan.pins[at], runs[at], stops) }

    if is_first[index] { continue }
    runs[index] = run_from(plan, pin, stops)
    stops.push(runs[index])
  }

  runs
}

// It has to lie wholly in one doorway. One that runs on through a second is an ordinary seam.
pub fn is_under_a_door(plan: Plan, line: Line) -> Bool {
  plan.areas.any(area => area.kind == :doorway and area.rect.holds(line.rect()))
}
