// Divides an expanse that can't be cut as it is. The page shows these seams dashed.
import ./carpet {
  Coordinate, can_be_cut, can_be_cut_at, fits_at, is_no_wider_than, least_width, needed_for,
  pile_of, reach_of, roll_end,
}
import ./expanses { flights_are_apart, is_one_part }
import ./gaps
import ./geometry { Line, Point }
import ./patches {
  Region, are_parts_of, fewer_barriers_still_connect, floor_in, floor_of, is_connected,
  keeps_to_one_side, layers, layers_in, layers_mean_cover, regions_of, runs_past, split,
}
import ./plan { Plan }
import ./stairs { is_fenced }

part proofs/forced_seams

// Divides an expanse that has no room for its trim or is too wide for the roll, until its parts all
// fit. Thin walls come first, since a seam in a doorway often leaves both rooms narrow enough.
pub fn fit_to_roll(
  plan: Plan,
  expanse: Region,
  edge: Coordinate,
  barriers: [Line],
) -> List<Region> {
  proved require is_one_part(plan, expanse, barriers)
  proved require every area in plan.areas { is_fenced(area, barriers) }
  claim every point: Point { layers_in(result, point) == layers(expanse.patches, point) }
  claim every piece in result { can_be_cut(plan, piece) }

  claim every piece in result { is_one_part(plan, piece, barriers) }
  claim if can_be_cut_at(plan, expanse, edge) { result.has(expanse) }

  var fitted = List<Region>(), waiting: List<Region> = [expanse]
  while waiting.pop() is some(region) {
    invariant every point: Point {
      layers_in(fitted, point) + layers_in(waiting, point) == layers(expanse.patches, point)
    }

    invariant if can_be_cut_at(plan, expanse, edge) { fitted.has(expanse) or waiting.has(expanse) }
    invariant every other in waiting { is_one_part(plan, other, barriers) }
    invariant every piece in fitted { is_one_part(plan, piece, barriers) }
    invariant every piece in fitted { can_be_cut(plan, piece) }

    // Each round either finishes some floor, or leaves the same floor in more regions.
    decreases 2 * floor_in(waiting) - waiting.size

    if forced_parts(plan, region, edge, barriers) is some(parts) {
      waiting.append(parts.reversed())
    } else {
      fitted.push(region)
    }
  }

  fitted
}

// What a region falls into at its next forced seam. This is none if it can be cut as it is.
fn forced_parts(plan: Plan, region: Region, edge: Coordinate, barriers: [Line]) -> List<Region>? {
  proved require is_one_part(plan, region, barriers)
  proved require every area in plan.areas { is_fenced(area, barriers) }
  claim if result is some(parts) {
    parts.size >= 2 and floor_in(parts) == floor_of(region.patches)
  }

  claim (result is none) == can_be_cut_at(plan, region, edge)

  claim if result is some(parts) {
    every point: Point { layers_in(parts, point) == layers(region.patches, point) }
  }

  claim if result is some(parts) {
    every part in parts { is_one_part(plan, part, barriers) }
  }

  if gaps.narrow_gap(region, 2 * plan.trim) is some(gap) {
    return gaps.part_at(region, gap, barriers)
  }

  if fits_at(plan, region, edge) { return none }
  proof is_wider_than_one(plan, region, barriers)
  cut_through(region, forced_seam(plan, region, edge), barriers)
}

fn cut_through(region: Region, seam: Line, barriers: [Line]) -> List<Region> {
  proved require divides(seam, region)
  claim every point: Point { layers_in(result, point) == layers(region.patches, point) }
  claim every part in result {
    are_parts_of(part.patches, region.patches) and is_connected(part.patches, barriers)
  }

  claim result.size >= 2 and floor_in(result) == floor_of(region.patches)

  parts = regions_of(split(region.patches, seam), barriers + [seam])
  prove every part in parts { is_connected(part.patches, barriers) } by {
    fewer_barriers_still_connect(part.patches, barriers, seam)
  }

  prove parts.size >= 2 by {
    if parts.size == 1 {
      keeps_to_one_side(parts[0].patches, barriers, seam)
      if region.patches.first_where(patch => patch.rect.across(seam.axis).from < seam.at)
          is some(patch) {
        corner = Point { x: patch.rect.left, y: patch.rect.top }
        layers_mean_cover(region.patches, corner)
        layers_mean_cover(parts[0].patches, corner)
      }

      if region.patches.first_where(patch => patch.rect.across(seam.axis).to > seam.at)
          is some(patch) {
        corner = Point { x: patch.rect.right - 1, y: patch.rect.bottom - 1 }
        layers_mean_cover(region.patches, corner)
        layers_mean_cover(parts[0].patches, corner)
      }
    }
  }

  parts
}

// The line runs past both ends of the region, and has some of it on each side.
spec fn divides(line: Line, region: Region) -> Bool {
  (any patch in region.patches { patch.rect.across(line.axis).from < line.at })
    and (any patch in region.patches { patch.rect.across(line.axis).to > line.at })
    and runs_past(line, region.patches)
}

// Where the roll's width runs out, in a region that's too wide for it.
fn forced_seam(plan: Plan, region: Region, edge: Coordinate) -> Line {
  proved require every patch in region.patches { patch.area < plan.areas.size }
  proved require region.bounds().across(pile_of(plan, region).axis).length() > 1
  claim divides(result, region) and result.axis == pile_of(plan, region).axis

  (axis, floor) = (pile_of(plan, region).axis, region.bounds())
  full_width = roll_end(plan, edge, reach_of(plan, region).from) - plan.trim

  // If only a riser is over the edge, some of its tread has to go with it.
  Line { axis, at: min(full_width, floor.across(axis).to - 1), span: floor.along(axis) }
}
