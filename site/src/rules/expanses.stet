// An expanse is floor that holds together between walls, steps and pinned seams. It's one piece,
// unless the roll's width or a thin wall forces more seams on it.
import ./geometry { Line, Point }
import ./patches {
  Patch, Region, is_connected, layers, layers_in, passes_through, regions_of, split,
  stays_in_its_pen, takes_its_neighbors,
}
import ./piles { own_piles }
import ./plan { Plan }
import ./runs
import ./stairs { is_fenced }

part proofs/expanses

// The patch is in its own area and has that area's pile, and no barrier passes through it.
pub spec fn is_in_place(plan: Plan, patch: Patch, barriers: [Line]) -> Bool {
  patch.area < plan.areas.size
    and plan.areas[patch.area].rect.holds(patch.rect)
    and patch.own_pile == own_piles(plan.areas)[patch.area]
    and every barrier in barriers { not passes_through(barrier, patch) }
}

// Any of the region's floor can be reached from any other, without leaving it or crossing a
// barrier.
pub spec fn is_one_part(plan: Plan, region: Region, barriers: [Line]) -> Bool {
  is_connected(region.patches, barriers)
    and every patch in region.patches { is_in_place(plan, patch, barriers) }
}

// The lines that no piece crosses: the edges of steps, and the pinned seams.
pub fn barriers_in(plan: Plan) -> List<Line> {
  claim every area in plan.areas { is_fenced(area, result) }
  claim every pin in plan.pins {
    any barrier in result { runs.is_run_of(plan, pin, barrier, result) }
  }

  runs.tucks_in(plan) + runs.pinned_runs(plan)
}

pub fn expanses(plan: Plan) -> List<Region> {
  claim every point: Point { layers_in(result, point) == Int(plan.has_floor(point)) }
  claim every expanse in result { is_one_part(plan, expanse, barriers_in(plan)) }

  // Floor that's open to an expanse is part of it.
  claim every expanse in result {
    every other in result {
      takes_its_neighbors(expanse.patches, other.patches, barriers_in(plan))
    }
  }

  claim never panics
  claim terminates

  barriers = barriers_in(plan)
  var parts = whole_areas(plan)
  for barrier in barriers { parts = split(parts, barrier) }

  regions_of(parts, barriers)
}

fn whole_areas(plan: Plan) -> List<Patch> {
  claim every point: Point { layers(result, point) == Int(plan.has_floor(point)) }
  claim every patch in result { is_in_place(plan, patch, []) }

  piles = own_piles(plan.areas)
  var patches = List<Patch>()
  for index, area in plan.areas {
    invariant every point: Point {
      layers(patches, point) == Int(plan.areas[..index].any(done => done.rect.has(point)))
    }

    patches.push(Patch { rect: area.rect, area: index, own_pile: piles[index] })
  }

  patches
}
