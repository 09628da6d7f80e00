// Drawing and moving walkways. Legs whose ends meet make a route, and bend together.
import ../rules/geometry { Point }
import ../rules/parts { Place, Refusal, Walkway }
import ../rules/plan { Plan }
import ./snapping { snap }

// An end is caught by the end of another leg, which is how a route is carried on.
fn snap_end(plan: Plan, point: Point, except: Point? = none) -> Point {
  grid = plan.units.usual().grid
  ends = plan.walkways.flat_map(walkway => [Point { ..walkway.from }, Point { ..walkway.to }])
  near = ends.filter(end => end != except and end.distance_to(point) <= 2 * grid)
  near.min_by(end => end.distance_to(point)) else snap_point(point, grid / 2)
}

fn snap_point(point: Point, step: Int) -> Point {
  Point { x: snap(point.x, step), y: snap(point.y, step) }
}

fn leg(from: Point, to: Point) -> Walkway {
  if from == to { fail Refusal.no_length }
  Walkway {
    from: Place.of(from) else fail Refusal.off_the_sheet,
    to: Place.of(to) else fail Refusal.off_the_sheet,
  }
}

pub fn draw(edit plan: Plan, from: Point, to: Point) {
  walkway = leg(snap_end(plan, from), snap_end(plan, to))
  plan.add_walkway(walkway)
}

pub fn drag(edit plan: Plan, index: Size, by: Point) {
  shift(edit plan, index, snap_point(by, plan.units.usual().grid / 2))
}

pub fn shift(edit plan: Plan, index: Size, by: Point) {
  walkway = leg(plan.walkways[index].from.plus(by), plan.walkways[index].to.plus(by))
  plan.replace_walkway(index, walkway)
}

pub fn bend(edit plan: Plan, joint: Point, to: Point) {
  place = snap_end(plan, to, except: joint)
  move_joint(edit plan, joint, place)
}

pub fn nudge_end(edit plan: Plan, index: Size, by: Point) {
  end = copy plan.walkways[index].to
  move_joint(edit plan, end, end.plus(by))
}

// Moves every end that's at `joint`.
fn move_joint(edit plan: Plan, joint: Point, place: Point) {
  for index, walkway in copy plan.walkways {
    ends = [walkway.from, walkway.to].map(end => if end == joint { place } else { end })
    plan.replace_walkway(index, leg(ends[0], ends[1]))
  }
}
