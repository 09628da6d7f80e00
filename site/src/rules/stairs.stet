// Each step of a flight is a piece of its own, which covers the tread and the riser below it.
import ./geometry { Direction, Line, Point, Rect, Span }
import ./parts { Area, Flight, max_riser, min_tread, sheet }

// Where a flight has a riser, counting from 0 at its lowest coordinate up to `flight.steps`.
pub spec fn riser_at(rect: Rect, flight: Flight, number: Int) -> Int {
  run = rect.along(flight.down.axis)
  run.from + (run.to - run.from) * number / flight.steps
}

pub spec fn has_riser_at(rect: Rect, flight: Flight, at: Int) -> Bool {
  any number in 0..=flight.steps { riser_at(rect, flight, number) == at }
}

// The treads are counted in the same way.
pub spec fn tread(area: Area, flight: Flight, step: Int) -> Rect {
  require 0 <= step < flight.steps

  area.rect.with_span(flight.down.axis, Span {
    from: riser_at(area.rect, flight, step),
    to: riser_at(area.rect, flight, step + 1),
  })
}

// The treads have no gap between them, and none is too shallow. So a flight has one more riser than
// it has steps, and no two are in the same place.
pub proof fn treads_fill_the_flight(area: Area, flight: Flight, step: Int) {
  require area.kind == :stairs(flight) and 0 <= step < flight.steps

  spec run = area.rect.along(flight.down.axis)
  claim riser_at(area.rect, flight, 0) == run.from
    and riser_at(area.rect, flight, flight.steps) == run.to
  claim riser_at(area.rect, flight, step + 1) - riser_at(area.rect, flight, step) >= min_tread
  claim run.from <= riser_at(area.rect, flight, step)
    and riser_at(area.rect, flight, step + 1) <= run.to
}

pub proof fn end_treads_are_deep(area: Area, flight: Flight) {
  require area.kind == :stairs(flight)

  spec run = area.rect.along(flight.down.axis)
  claim not has_riser_at(area.rect, flight, run.from + 1)
    and not has_riser_at(area.rect, flight, run.to - 1)
}

// This part of an area, with any riser that's at its lower edge, or at the top of the flight.
pub spec fn floor_and_risers(area: Area, part: Rect) -> Rect {
  :stairs(flight) = area.kind else return part
  (down, up) = (flight.down, flight.down.opposite())
  nosed = if has_riser_at(area.rect, flight, part.edge(down)) {
    part.stretched(down, flight.riser)
  } else {
    part
  }

  if part.edge(up) == area.rect.edge(up) { nosed.stretched(up, flight.riser) } else { nosed }
}

// Where each tread begins and ends, from the lowest coordinate up. The treads are as even as whole
// units allow.
fn tread_edges(rect: Rect, flight: Flight) -> List<Int> {
  claim result.size == flight.steps + 1
  claim every number in 0..=flight.steps { result[number] == riser_at(rect, flight, number) }

  run = rect.along(flight.down.axis)
  List.filled_by(flight.steps + 1, edge => run.from + run.length() * edge / flight.steps)
}

// The lines include both sides of the flight, and each of its risers.
pub spec fn is_fenced(area: Area, lines: [Line]) -> Bool {
  :stairs(flight) = area.kind else return true
  axis = flight.down.axis
  (run, width) = (area.rect.along(axis), area.rect.across(axis))
  lines.has(Line { axis, at: width.from, span: run })
    and lines.has(Line { axis, at: width.to, span: run })
    and every number in 0..=flight.steps {
      any line in lines {
        line.axis == axis.other()
          and line.span == width
          and line.at == riser_at(area.rect, flight, number)
      }
    }
}

// The lines round and between the steps. Carpet is tucked in at these, so they aren't seams.
pub fn tucks(area: Area) -> List<Line> {
  claim is_fenced(area, result)
  claim every tuck in result { area.kind is :stairs(_) and area.rect.holds(tuck.rect()) }

  flight = area.flight() else return []
  axis = flight.down.axis
  (run, width) = (area.rect.along(axis), area.rect.across(axis))
  sides: List<Line> = [
    Line { axis, at: width.from, span: run },
    Line { axis, at: width.to, span: run },
  ]
  sides + tread_edges(area.rect, flight).map(at => Line { axis: axis.other(), at, span: width })
}

// Adds the risers that hang from this part of a tread. The top step also takes the riser above it.
pub fn with_risers(area: Area, part: Rect) -> Rect {
  require sheet.holds(part)
  claim part.grown(max_riser).holds(result)
  claim result.holds(part) and result == floor_and_risers(area, part)

  flight = area.flight() else return part
  (down, up) = (flight.down, flight.down.opposite())
  below = if tread_edges(area.rect, flight).has(part.edge(down)) { flight.riser } else { 0 }
  above = if part.edge(up) == area.rect.edge(up) { flight.riser } else { 0 }
  part.stretched(down, below).stretched(up, above)
}

// The step that this part lies on, where the top one is 1.
pub fn step_number(area: Area, part: Rect) -> Int? {
  flight = try area.flight()
  start = part.along(flight.down.axis).from
  from_low_end = tread_edges(area.rect, flight).count(edge => edge <= start)
  if flight.down is :south | :east { from_low_end } else { flight.steps + 1 - from_low_end }
}

// Going down the flight from `from`, the first riser is at `at`.
pub spec fn is_next_riser(rect: Rect, flight: Flight, from: Int, at: Int) -> Bool {
  way = if flight.down is :south | :east { 1 } else { -1 }
  has_riser_at(rect, flight, at) and way * from <= way * at and every number in 0..=flight.steps {
    not way * from <= way * riser_at(rect, flight, number) < way * at
  }
}

// The west or north end of the nose of the step that this part lies on.
pub fn nose_of(area: Area, part: Rect) -> Point? {
  claim if area.flight() is none { result is none }
  claim if area.flight() is some(flight)
      and area.rect.holds(part)
      and part.left < part.right
      and part.top < part.bottom {
    result is some(nose)
      and nose.across(flight.down.axis) == area.rect.across(flight.down.axis).from
      and is_next_riser(area.rect, flight, part.edge(flight.down), nose.along(flight.down.axis))
  }

  flight = try area.flight()
  (edges, lower) = (tread_edges(area.rect, flight), part.edge(flight.down))
  nose = if flight.down is :south | :east {
    edges.filter(edge => edge >= lower).min()
  } else {
    edges.filter(edge => edge <= lower).max()
  }

  Point.on(flight.down.axis, try nose, area.rect.across(flight.down.axis).from)
}
