// Short ways for tests to write plans, in inches.
import ./geometry { Axis, Direction, Line, Point, Rect, Span }
import ./parts { Area, Flight, Kind, Pin, Walkway }
import ./plan { Plan, Trim }

pub fn rect(left: Int, top: Int, width: Int, height: Int) -> Rect {
  Rect { left, top, right: left + width, bottom: top + height }
}

pub fn line(axis: Axis, at: Int, from: Int, to: Int) -> Line {
  Line { axis, at, span: Span { from, to } }
}

pub fn room(left: Int, top: Int, width: Int, height: Int, kind: Kind = :room) -> Area {
  Area { name: "Room at {left},{top}", kind, rect: rect(left, top, width, height) }
}

pub fn staircase(steps: Int, down: Direction) -> Kind { :stairs(Flight { steps, riser: 8, down }) }
pub fn pin(axis: Axis, x: Int, y: Int) -> Pin { Pin { axis, at: Point { x, y } } }

pub fn walkway(x1: Int, y1: Int, x2: Int, y2: Int) -> Walkway {
  Walkway { from: Point { x: x1, y: y1 }, to: Point { x: x2, y: y2 } }
}

// The roll is 12 feet wide, the trim is 3 inches, and the pile runs south.
pub fn plan_of(areas: [Area], pins: [Pin] = [], walkways: [Walkway] = []) -> Plan {
  var plan = Plan(:imperial)
  for area in areas {
    plan.add_area(area) catch _ { panic("{area.name} doesn't fit") }
  }

  for each_pin in pins {
    plan.add_pin(each_pin) catch _ { panic("a seam has no floor") }
  }

  for leg in walkways {
    plan.add_walkway(leg) catch _ { panic("there are too many walkways") }
  }

  plan
}

pub type Cell = Int where 0 <= it <= 8
pub type Reach = Int where 1 <= it <= 5
pub type Offset = Int where 0 <= it <= 200

// Generated areas lie on a coarse grid, so that they often touch and form rings.
pub data Block { x: Cell, y: Cell, width: Reach, height: Reach, is_doorway: Bool, down: Direction? }
pub data Mark { block: u8, axis: Axis, x: Offset, y: Offset }

pub data Sketch {
  blocks: List<Block>,
  marks: List<Mark>,
  pile: Direction,
  trim: Trim,
  is_narrow: Bool,
}

pub const cell_size = 40

// Blocks that overlap an earlier one are left out, as the page would refuse them.
pub fn Sketch.plan(self) -> Plan {
  var plan = Plan(:imperial)
  (plan.pile, plan.trim, plan.roll_width) = (@pile, @trim, if @is_narrow { 72 } else { 144 })
  for block in @blocks {
    plan.add_area(block.area()) catch _ { continue }
  }

  for mark in @marks {
    if plan.areas.is_empty() { break }
    inside = plan.areas[mark.block % plan.areas.size].rect
    (x, y) = (inside.left + mark.x % inside.width(), inside.top + mark.y % inside.height())
    plan.add_pin(pin(mark.axis, x, y)) catch _ { continue }
  }

  plan
}

fn Block.area(self) -> Area {
  kind: Kind = match @down {
    some(down) if @width + @height <= 4 => :stairs(Flight { steps: @width, riser: 30, down })
    else => if @is_doorway { :doorway } else { :room }
  }

  room(@x * cell_size, @y * cell_size, @width * cell_size, @height * cell_size, kind: kind)
}
