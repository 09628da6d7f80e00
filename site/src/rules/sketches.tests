// Short ways for tests to write plans, in inches.
import ./geometry { Axis, Direction, Line, Point, Rect, Span }
import ./parts { Area, Flight, Kind, Pin, Walkway }
import ./plan { Plan }

pub fn rect(left: Int, top: Int, width: Int, height: Int) -> Rect {
  Rect { left, top, right: left + width, bottom: top + height }
}

pub fn line(axis: Axis, at: Int, from: Int, to: Int) -> Line {
  Line { axis, at, span: Span { from, to } }
}

pub fn room(left: Int, top: Int, width: Int, height: Int, kind: Kind = :room) -> Area {
  Area { name: "Room at {left},{top}", kind, rect: rect(left, top, width, height) }
}

pub fn staircase(steps: Int, down: Direction) -> Kind { :stairs(Flight { steps, riser: 8, down }) }
pub fn pin(axis: Axis, x: Int, y: Int) -> Pin { Pin { axis, at: Point { x, y } } }

pub fn walkway(x1: Int, y1: Int, x2: Int, y2: Int) -> Walkway {
  Walkway { from: Point { x: x1, y: y1 }, to: Point { x: x2, y: y2 } }
}

// The roll is 12 feet wide, the trim is 3 inches, and the pile runs south.
pub fn plan_of(areas: [Area], pins: [Pin] = []) -> Plan {
  var plan = Plan(:imperial)
  for area in areas {
    plan.add_area(area) catch _ { panic("{area.name} doesn't fit") }
  }

  for each_pin in pins {
    plan.add_pin(each_pin) catch _ { panic("there are too many seams") }
  }

  plan
}
