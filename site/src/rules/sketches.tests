// Short ways for tests to write plans, in inches.
import random
import ./geometry { Axis, Direction, Line, Point, Rect, Span }
import ./parts { Area, Flight, Kind, Pin, Walkway }
import ./pattern { Pattern, Repeat }
import ./plan { Plan, RollWidth, Trim }

pub fn rect(left: Int, top: Int, width: Int, height: Int) -> Rect {
  Rect { left, top, right: left + width, bottom: top + height }
}

pub fn squares_of(rect: Rect) -> List<Point> {
  List.filled_by(rect.area(), at => Point {
    x: rect.left + at % rect.width(),
    y: rect.top + at / rect.width(),
  })
}

// A line from the square to the east crosses the rings an odd number of times.
pub fn is_enclosed(square: Point, rings: [List<Point>]) -> Bool {
  var is_inside = false
  for ring in rings {
    for at, from in ring {
      to = ring[(at + 1) % ring.size]
      if from.x > square.x and (from.y <= square.y) != (to.y <= square.y) {
        is_inside = not is_inside
      }
    }
  }

  is_inside
}

pub fn line(axis: Axis, at: Int, from: Int, to: Int) -> Line {
  Line { axis, at, span: Span { from, to } }
}

pub fn room(left: Int, top: Int, width: Int, height: Int, kind: Kind = :room) -> Area {
  Area { name: "Room at {left},{top}", kind, rect: rect(left, top, width, height) }
}

pub fn turned(area: Area, pile: Direction) -> Area { Area { ..area, pile } }

pub fn staircase(steps: Int, down: Direction) -> Kind { :stairs(Flight { steps, riser: 8, down }) }
pub fn pin(axis: Axis, x: Int, y: Int) -> Pin { Pin { axis, at: Point { x, y } } }

pub fn walkway(x1: Int, y1: Int, x2: Int, y2: Int) -> Walkway {
  Walkway { from: Point { x: x1, y: y1 }, to: Point { x: x2, y: y2 } }
}

// The roll is 12 feet wide, the trim is 3 inches, and the pile runs south.
pub fn plan_of(areas: [Area], pins: [Pin] = [], walkways: [Walkway] = []) -> Plan {
  var plan = Plan(:imperial)
  for area in areas {
    plan.add_area(area) catch _ { panic("{area.name} doesn't fit") }
  }

  for each_pin in pins {
    plan.add_pin(each_pin) catch _ { panic("a seam has no floor") }
  }

  for leg in walkways {
    plan.add_walkway(leg) catch _ { panic("there are too many walkways") }
  }

  plan
}

fn empty_plan(pile: Direction, trim: Trim, roll_width: RollWidth) -> Plan {
  var plan = Plan(:imperial)
  plan.set_pile(pile) catch _ { panic("an empty plan takes any pile") }
  plan.set_trim(trim) catch _ { panic("plain carpet takes any trim") }
  plan.set_roll_width(roll_width) catch _ { panic("plain carpet takes any roll") }
  plan
}

pub fn straight(along: Repeat, across: Repeat) -> Pattern { Pattern { along, across } }

pub fn half_drop(along: Repeat, across: Repeat) -> Pattern {
  Pattern { along, across, is_half_drop: true }
}

pub fn patterned(take plan: Plan, pattern: Pattern = Pattern { along: 48, across: 36 }) -> Plan {
  plan.set_pattern(pattern) catch _ { panic("the pattern doesn't fit the roll") }
  plan
}

// Each flight is 540 pieces, or 30 if the pile runs east.
pub fn wide_flights(count: Int, columns: Int = 1) -> Plan {
  plan_of(
    List.filled_by(
      count,
      at => room(at % columns * 2420, at / columns * 200, 2400, 120, kind: staircase(30, :south)),
    )
  )
}

pub type Cell = Int where 0 <= it <= 8
pub type Reach = Int where 1 <= it <= 5
pub type Offset = Int where 0 <= it <= 200

// Generated areas lie on a coarse grid, so that they often touch and form rings.
pub data Block { x: Cell, y: Cell, width: Reach, height: Reach, is_doorway: Bool, down: Direction? }
pub data Mark { block: u8, axis: Axis, x: Offset, y: Offset }

pub data Sketch {
  blocks: List<Block>,
  marks: List<Mark>,
  pile: Direction,
  trim: Trim,
  is_narrow: Bool,
}

pub const cell_size = 40

// Blocks that overlap an earlier one are left out, as the page would refuse them.
pub fn Sketch.plan(self) -> Plan {
  var plan = empty_plan(@pile, @trim, if @is_narrow { 72 } else { 144 })
  for block in @blocks {
    plan.add_area(block.area()) catch _ { continue }
  }

  for mark in @marks {
    if plan.areas.is_empty() { break }
    inside = plan.areas[mark.block % plan.areas.size].rect
    (x, y) = (inside.left + mark.x % inside.width(), inside.top + mark.y % inside.height())
    plan.add_pin(pin(mark.axis, x, y)) catch _ { continue }
  }

  plan
}

fn Block.area(self) -> Area {
  kind: Kind = match @down {
    some(down) if @width + @height <= 4 => :stairs(Flight { steps: @width, riser: 30, down })
    else => if @is_doorway { :doorway } else { :room }
  }

  room(@x * cell_size, @y * cell_size, @width * cell_size, @height * cell_size, kind: kind)
}

// A sketch's walls are never thin. This draws on a grid whose lines are unevenly spaced, so it has
// thin walls, slots and slivers too. It's small enough to check a square inch at a time.
pub fn rough_plan(seed: u32) -> Plan {
  var dice = random.new(seed)
  pile = Direction.all[dice.below(4)]
  trim = [0, 1, 2, 3, 3, 5, 20][dice.below(7)]
  var plan = empty_plan(pile, trim, [72, 75, 144][dice.below(3)])
  (xs, ys) = (uneven_marks(edit dice), uneven_marks(edit dice))
  for _ in 0..dice.below(40) {
    (left, top) = (dice.below(xs.size - 3), dice.below(ys.size - 3))
    (right, bottom) = (left + 1 + dice.below(3), top + 1 + dice.below(3))
    flight = Flight {
      steps: 1 + dice.below(4),
      riser: [1, 8, 30][dice.below(3)],
      down: Direction.all[dice.below(4)],
    }

    kind = [Kind.room, :room, :room, :closet, :doorway, :stairs(flight)][dice.below(6)]
    floor = Rect { left: xs[left], top: ys[top], right: xs[right], bottom: ys[bottom] }
    plan.add_area(Area("Area", kind, floor)) catch _ { continue }
  }

  for _ in 0..dice.below(12) {
    (x, y) = (near_a_mark(edit dice, xs), near_a_mark(edit dice, ys))
    plan.add_pin(pin(Axis.all[dice.below(2)], x, y)) catch _ { continue }
  }

  for _ in 0..dice.below(4) {
    (x1, y1) = (near_a_mark(edit dice, xs), near_a_mark(edit dice, ys))
    (x2, y2) = (near_a_mark(edit dice, xs), near_a_mark(edit dice, ys))
    plan.add_walkway(walkway(x1, y1, x2, y2)) catch _ { continue }
  }

  plan
}

fn uneven_marks(edit dice: random.Rng) -> List<Int> {
  var marks: List<Int> = [-20]
  for at in 0..8 {
    marks.push(marks[at] + [1, 2, 4, 6, 11, 20, 35][dice.below(7)])
  }

  marks
}

fn near_a_mark(edit dice: random.Rng, marks: [Int]) -> Int {
  marks[dice.below(marks.size)] + [0, 0, 1, 3][dice.below(4)]
}

// The areas that can be walked to from this one, without using stairs.
pub fn walk_from(start: Area, areas: [Area]) -> List<Area> {
  var reached: List<Area> = [start]
  for _ in areas {
    reached += areas.filter(area => {
      not reached.has(area) and area.flight() is none and reached.any(near => {
        near.flight() is none
          and Direction.all.any(side => near.rect.stretched(side, 1).overlaps(area.rect))
      })
    })
  }

  reached
}

// Gives some of a generated plan's areas piles of their own. Joined rooms can only be turned
// together, so each takes the plan's pile of the moment, and that changes when it can.
pub fn with_any_piles(take plan: Plan, seed: u32) -> Plan {
  var dice = random.new(seed +% 3)
  for _ in 0..min(plan.areas.size, 6) {
    floor = walk_from(plan.areas[dice.below(plan.areas.size)], plan.areas)
    for index in 0..plan.areas.size {
      area = copy plan.areas[index]
      if not floor.has(area) or area.kind == :doorway or area.pile is not none { continue }
      if dice.below(20) == 0 { continue }
      plan.replace_area(index, turned(area, plan.pile)) catch _ {
        panic("it already runs that way")
      }
    }

    plan.set_pile(Direction.all[dice.below(4)]) catch _ { continue }
  }

  plan
}

// Gives a generated plan a pattern, which is now and then as wide as its roll allows.
pub fn with_any_pattern(take plan: Plan, seed: u32) -> Plan {
  var dice = random.new(seed +% 1)
  tallest = plan.areas.map(area => area.riser()).max() else 0
  widest = min(plan.roll_width - 2 * plan.trim - tallest, 72)
  along = [0, 1, 7, 18, 20, 48, 72][dice.below(7)]
  across = min([0, 1, 5, 18, 25, 36, 72][dice.below(7)], widest)
  is_half_drop = along > 0 and along % 2 == 0 and across > 0 and dice.below(2) == 0
  plan.matches_under_doors = dice.below(2) == 0
  patterned(plan, pattern: Pattern { along, across, is_half_drop })
}
