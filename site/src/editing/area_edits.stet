// Drawing, moving and resizing rooms, closets and stairs.
import ../rules/geometry { Axis, Direction, Point, Rect }
import ../rules/parts { Area, Flight, Kind, Refusal, max_steps }
import ../rules/plan { Plan }
import ./snapping { nearest_magnet, snap }

pub table Stencil | label: Str {
  room            | "Room"
  closet          | "Closet"
  stairs          | "Stairs"
}

// An edge is drawn to the edges of other areas, and to a wall's thickness from them. That matters
// once a room has been given a measured size, and is off the grid.
fn magnets_for(plan: Plan, axis: Axis, except: Size?) -> List<Int> {
  wall = plan.units.usual().grid
  var magnets = List<Int>()
  for index, area in plan.areas {
    if index == except or area.kind == :doorway { continue }
    span = area.rect.along(axis)
    magnets.extend([span.from, span.to, span.from - wall, span.to + wall])
  }

  magnets
}

fn snap_edge(plan: Plan, axis: Axis, at: Int, except: Size? = none) -> Int {
  grid = plan.units.usual().grid
  snap(at, grid, magnets: magnets_for(plan, axis, except), reach: grid / 2)
}

fn snap_corner(plan: Plan, point: Point) -> Point {
  Point { x: snap_edge(plan, :horizontal, point.x), y: snap_edge(plan, :vertical, point.y) }
}

pub fn drawn(plan: Plan, from: Point, to: Point) -> Rect {
  Rect.between(snap_corner(plan, from), snap_corner(plan, to))
}

// Either of the two edges on an axis can be caught by a magnet, and the nearer catch wins.
pub fn moved(plan: Plan, index: Size, by: Point) -> Rect {
  (rect, grid) = (plan.areas[index].rect.moved(by), plan.units.usual().grid)
  corrections = [Axis.horizontal, :vertical].map(axis => {
    (span, magnets) = (rect.along(axis), magnets_for(plan, axis, index))
    pulls =
      [span.from, span.to].filter_map(edge => (try nearest_magnet(edge, magnets, grid / 2)) - edge)
    pulls.min_by(pull => pull.abs()) else (snap(span.from, grid) - span.from)
  })

  rect.moved(Point { x: corrections[0], y: corrections[1] })
}

pub fn resized(plan: Plan, index: Size, sides: [Direction], by: Point) -> Rect {
  var rect = plan.areas[index].rect
  for side in sides {
    dragged = rect.edge(side) + by.along(side.axis)
    rect = rect.with_edge(side, snap_edge(plan, side.axis, dragged, except: index))
  }

  rect
}

pub fn reshape(edit plan: Plan, index: Size, rect: Rect) {
  Area { name, kind, pile, .. } = plan.areas[index]
  area = Area(name, kind, rect, pile: pile)
  plan.replace_area(index, area)
}

// Stairs go down the way that they were dragged.
pub fn draw(edit plan: Plan, stencil: Stencil, from: Point, to: Point) {
  rect = drawn(plan, from, to)
  kind: Kind = match stencil {
    :room => :room
    :closet => :closet
    :stairs => :stairs(flight_for(plan, rect, heading(from, to)))
  }

  area = Area(unused_name(plan, stencil.label), kind, rect)
  plan.add_area(area)
}

// A click, with no drag, draws an area of an ordinary size round the point.
pub fn stamp(edit plan: Plan, stencil: Stencil, at: Point) {
  usual = plan.units.usual()
  size = match stencil {
    :room => Point { x: 20 * usual.grid, y: 20 * usual.grid }
    :closet => Point { x: 10 * usual.grid, y: 6 * usual.grid }
    :stairs => Point { x: usual.door + usual.grid, y: 12 * usual.tread }
  }

  corner = snap_corner(plan, Point { x: at.x - size.x / 2, y: at.y - size.y / 2 })
  draw(edit plan, stencil, corner, corner.plus(size))
}

// The main direction of a drag.
pub fn heading(from: Point, to: Point) -> Direction {
  Point { x, y } = to.minus(from)
  if x.abs() > y.abs() {
    if x > 0 { :east } else { :west }
  } else if y < 0 {
    :north
  } else {
    :south
  }
}

fn flight_for(plan: Plan, rect: Rect, down: Direction) -> Flight {
  usual = plan.units.usual()
  steps = (rect.along(down.axis).length() + usual.tread / 2) / usual.tread
  Flight { steps: steps.clamp(1, max_steps), riser: usual.riser, down }
}

fn unused_name(plan: Plan, stem: Str) -> Text {
  var number = 1
  while plan.areas.any(area => area.name == "{stem} {number}") { number += 1 }
  "{stem} {number}"
}

// Two areas touch if they share some length of edge. A corner doesn't count.
spec fn share_an_edge(a: Rect, b: Rect) -> Bool {
  width = min(a.right, b.right) - max(a.left, b.left)
  height = min(a.bottom, b.bottom) - max(a.top, b.top)
  (width == 0 and height > 0) or (height == 0 and width > 0)
}

// A measured length moves the given side, or the opposite one if a neighbor is in the way. A room,
// a closet or stairs also keeps its walls, and stays against its neighbors if either side lets it.
pub fn set_length(edit plan: Plan, index: Size, side: Direction, length: Int) {
  require index < plan.areas.size
  spec before = old plan.areas
  spec was = before[index]
  claim if fails { identical(plan, old plan) }
  claim if succeeds { plan.areas[index].rect.along(side.axis).length() == length }

  // One side moves, and no other area does.
  claim any moving in [side, side.opposite()] {
    plan.areas[index].rect == was.rect.with_edge(moving, plan.areas[index].rect.edge(moving))
  }

  claim plan.areas.size == before.size and plan.areas[index].kind == was.kind
  claim plan.areas[index].pile == was.pile
  claim every i, area in before { i == index or plan.areas[i] == area }

  // No wall goes: rooms, closets and stairs that are open to each other were so already.
  claim every i, a in plan.areas {
    every j, b in plan.areas {
      if a.kind != :doorway and b.kind != :doorway and share_an_edge(a.rect, b.rect) {
        share_an_edge(before[i].rect, before[j].rect)
      }
    }
  }

  Area { kind, rect, .. } = plan.areas[index]
  growth = length - rect.along(side.axis).length()
  (usual, opposite) = (rect.stretched(side, growth), rect.stretched(side.opposite(), growth))
  if kind == :doorway {
    return reshape(edit plan, index, usual) catch _ { reshape(edit plan, index, opposite) }
  }

  // Only an area that shrinks can pull away from a neighbor.
  is_opposite_better =
    growth < 0 and pulls_away(plan, rect, usual) and not pulls_away(plan, rect, opposite)
  (first, second) = if is_opposite_better { (opposite, usual) } else { (usual, opposite) }
  reshape_within_walls(edit plan, index, first) catch refusal {
    // It's more use to hear which area is in the way than that the paper ends.
    reshape_within_walls(edit plan, index, second) catch :off_the_sheet { fail refusal }
  }
}

fn pulls_away(plan: Plan, before: Rect, after: Rect) -> Bool {
  plan.areas.any(other => other.rect.touches(before) and not other.rect.touches(after))
}

fn reshape_within_walls(edit plan: Plan, index: Size, rect: Rect) {
  before = plan.areas[index].rect
  for other in plan.areas {
    if other.kind != :doorway and other.rect.touches(rect) and not other.rect.touches(before) {
      fail Refusal.opens_into(other.name)
    }
  }

  reshape(edit plan, index, rect)
}

pub fn set_flight(edit plan: Plan, index: Size, flight: Flight) {
  Area { name, rect, pile, .. } = plan.areas[index]
  area = Area(name, :stairs(flight), rect, pile: pile)
  plan.replace_area(index, area)
}
