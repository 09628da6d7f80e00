// A doorway is a small area of floor that bridges a wall.
import ../rules/geometry { Axis, Point, Rect, Span }
import ../rules/parts { Area, Pin, Refusal, min_side }
import ../rules/plan { Plan }
import ./area_edits
import ./snapping { snap }

// The gap between two areas that face each other. `axis` runs along it.
pub data Wall { rect: Rect, axis: Axis, is_by_stairs: Bool }

pub fn walls(plan: Plan) -> List<Wall> {
  rooms = plan.areas.filter(area => area.kind != :doorway)
  var found = List<Wall>()
  for first in rooms {
    for second in rooms {
      found.extend(
        Axis.all.filter_map(axis => wall_between(first, second, axis, plan.units.usual().grid))
      )
    }
  }

  found.filter(wall => not rooms.any(room => room.rect.overlaps(wall.rect)))
}

fn wall_between(first: Area, second: Area, axis: Axis, grid: Int) -> Wall? {
  gap = Span { from: first.rect.across(axis).to, to: second.rect.across(axis).from }
  shared = first.rect.along(axis).shared_with(second.rect.along(axis))
  if not min_side <= gap.length() <= 3 * grid or shared.length() < 2 * grid { return none }
  rect = first.rect.with_span(axis, shared).with_span(axis.other(), gap)
  Wall { rect, axis, is_by_stairs: first.flight() is not none or second.flight() is not none }
}

// Opens the wall that's nearest to `from`. A long drag sets the width. The doorway gets a seam
// under its door, unless it leads to stairs, where the carpet is tucked in instead.
pub fn add_doorway(edit plan: Plan, from: Point, to: Point) {
  usual = plan.units.usual()
  near = walls(plan).filter(wall => wall.rect.grown(2 * usual.grid).has(from))
  wall = near.min_by(wall => wall.rect.distance_to(from)) else fail Refusal.no_wall
  (start, end) = (from.along(wall.axis), to.along(wall.axis))
  width = if (end - start).abs() > usual.door / 2 {
    snap((end - start).abs(), usual.grid)
  } else {
    usual.door
  }

  opening =
    fit_opening(wall.rect.along(wall.axis), snap((start + end - width) / 2, usual.grid), width)

  rect = wall.rect.with_span(wall.axis, opening)
  plan.add_area(Area("Doorway", :doorway, rect))
  if not wall.is_by_stairs { plan.add_pin(Pin { axis: wall.axis, at: rect.middle() }) }
}

fn fit_opening(wall: Span, start: Int, width: Int) -> Span {
  from = max(min(start, wall.to - width), wall.from)
  Span { from, to: min(from + width, wall.to) }
}

// The way that a doorway's wall runs. One that touches no room goes by its shape.
pub fn wall_axis(plan: Plan, doorway: Area) -> Axis {
  rect = doorway.rect
  rooms = plan.areas.filter(area => area.kind != :doorway)
  borders = rooms.filter_map(room => room.rect.border_with(rect))
  borders.max_by(border => border.span.length())?.axis
    else if rect.width() >= rect.height() { Axis.horizontal } else { :vertical }
}

// No hand keeps to a wall that's a few pixels thick. So where the pointer strays into a room, the
// doorway only follows it along the wall.
pub fn drag_doorway(edit plan: Plan, index: Size, by: Point) {
  area_edits.reshape(edit plan, index, area_edits.moved(plan, index, by)) catch :overlap(_) {
    axis = wall_axis(plan, plan.areas[index])
    slid = area_edits.moved(plan, index, Point.on(axis, by.along(axis), 0))
    area_edits.reshape(edit plan, index, slid)
  }
}
