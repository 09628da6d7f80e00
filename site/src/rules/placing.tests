import ./expanses { barriers_in, expanses }
import ./forced_seams { fit_to_roll }
import ./pieces { divide }
import ./seams { find_seams }
import ./sketches { Sketch, patterned, pin, plan_of, room, rough_plan, straight, with_any_pattern }

fn dashed_seams(plan: Plan) -> List<Int> {
  find_seams(plan, divide(plan)).filter(seam => seam.pin is none).map(seam => seam.line.at).sorted()
}

test "a piece that starts part of the way across the roll runs out of it sooner" {
  plan = plan_of([room(0, 0, 300, 180)])
  expect dashed_seams(plan) == [138, 276] and dashed_seams(patterned(plan)) == [138, 246]
  expect dashed_seams(patterned(plan, pattern: straight(48, 0))) == [138, 276]
}

test "two rooms that each fit the roll may not both fit it and match" {
  rooms = [room(0, 0, 132, 120), room(138, 0, 132, 120), room(132, 40, 6, 30, kind: :doorway)]
  var plan = patterned(plan_of(rooms, pins: [pin(:vertical, 135, 50)]))
  expect dashed_seams(plan) == [246]
  plan.matches_under_doors = false
  expect dashed_seams(plan) == []
}

test "the first piece gives way if that lets a later one be cut whole" {
  plan = plan_of([room(0, 0, 188, 100)], pins: [pin(:vertical, 50, 50)])
  expect dashed_seams(patterned(plan)) == []
}

test "a dashed seam moves west if that keeps it from cutting off two arms" {
  arms = [room(130, 0, 30, 20), room(130, 80, 30, 20)]
  plan = plan_of([room(0, 0, 130, 100)] + arms)
  expect dashed_seams(plan) == [138, 138] and dashed_seams(patterned(plan)) == [129]
}

// The pieces that these expanses really fall into, with their pattern slid across the floor, and
// how far west or north the roll first runs out.
fn rank_of(plan: Plan, placed: [(Region, Coordinate)], slide: Int) -> (Int, Int) {
  barriers = barriers_in(plan)
  var count = 0, first_seam = max_coordinate
  for (expanse, edge) in placed {
    for part in gaps.parted_at_gaps(expanse, 2 * plan.trim, barriers) {
      pieces = fit_to_roll(plan, part, edge + slide, barriers)
      count += pieces.size
      for seam in find_seams(plan, pieces) {
        if seam.pin is none { first_seam = min(first_seam, seam.line.at) }
      }
    }
  }

  (count, -first_seam)
}

test "no other placing of a group makes fewer pieces, or as few with a later first dashed seam" (
  sketch: Sketch,
  seed: u32,
) {
  set_time_limit(120s)
  for plan in [sketch.plan(), rough_plan(seed)].map(it => with_any_pattern(it, seed)) {
    whole = expanses(plan)
    (groups, edges) = (groups_of(plan, whole), roll_edges(plan, whole, barriers_in(plan)))
    var placed = Map<Size, List<(Region, Coordinate)>>()
    for at, expanse in whole {
      placed.get_or_insert(groups[at], []).push((expanse, edges[at]))
    }

    for _, group in placed {
      chosen = rank_of(plan, group, 0)
      for slide in 1..plan.pattern.across { expect chosen <= rank_of(plan, group, slide) }
    }
  }
}
