// Divides the floor into the pieces that are cut from the roll.
import ./gaps
import ./geometry { Line, Point, Rect }
import ./patches { Patch, Region, covers, group, layers, layers_in, split }
import ./plan { Plan }
import ./roll { Shape }
import ./runs
import ./stairs

// The carpet that a patch takes: itself, any riser, and the allowance all round.
pub fn carpet_for(plan: Plan, patch: Patch) -> Rect {
  claim result.holds(patch.rect.grown(plan.trim))

  stairs.with_risers(plan.areas[patch.area], patch.rect).grown(plan.trim)
}

// A piece's carpet, as it lies on the floor.
pub fn carpet_of(plan: Plan, piece: Region) -> Shape {
  Shape(piece.patches.map(patch => carpet_for(plan, patch)))
}

pub fn fits_roll(plan: Plan, piece: Region) -> Bool {
  carpet_of(plan, piece).bounds.across(plan.pile.axis).length() <= plan.roll_width
}

pub fn divide(plan: Plan) -> List<Region> {
  // Every patch of floor belongs to exactly one piece, and no piece covers anything else.
  claim every point: Point {
    result.count(piece => covers(piece, point)) == Int(plan.has_floor(point))
  }

  claim every piece in result { fits_roll(plan, piece) }

  pieces = fit_to_roll(plan, sheets(plan))
  prove every point: Point {
    pieces.count(piece => covers(piece, point)) == Int(plan.has_floor(point))
  } by {
    one_layer_is_one_piece(pieces, point)
  }

  pieces
}

proof fn one_layer_is_one_piece(pieces: [Region], point: Point) {
  claim layers_in(pieces, point) >= 0
  claim if layers_in(pieces, point) <= 1 {
    pieces.count(piece => covers(piece, point)) == layers_in(pieces, point)
  }

  if pieces.size > 0 { one_layer_is_one_piece(pieces[1..], point) }
}

pub fn barriers_in(plan: Plan) -> List<Line> {
  plan.areas.flat_map(stairs.tucks) + runs.pinned_runs(plan)
}

// The pieces that there would be if the roll had no limit to its width.
pub fn sheets(plan: Plan) -> List<Region> {
  claim every point: Point { layers_in(result, point) == Int(plan.has_floor(point)) }

  barriers = barriers_in(plan)
  var parts = whole_areas(plan)
  for barrier in barriers {
    invariant every point: Point { layers(parts, point) == Int(plan.has_floor(point)) }

    parts = split(parts, barrier)
  }

  group(parts, barriers)
}

fn whole_areas(plan: Plan) -> List<Patch> {
  claim every point: Point { layers(result, point) == Int(plan.has_floor(point)) }

  var patches = List<Patch>()
  for index, area in plan.areas {
    invariant every point: Point {
      layers(patches, point) == Int(plan.areas[..index].any(done => done.rect.has(point)))
    }

    patches.push(Patch { rect: area.rect, area: index })
  }

  patches
}

// Divides each region that has no room for its trim or is too wide for the roll, until they all
// fit. Thin walls come first, since a seam in a doorway often leaves both rooms narrow enough.
fn fit_to_roll(plan: Plan, regions: [Region]) -> List<Region> {
  claim every point: Point { layers_in(result, point) == layers_in(regions, point) }
  claim every piece in result { fits_roll(plan, piece) }

  var barriers = barriers_in(plan)
  var fitted = List<Region>(), waiting = regions.reversed()
  while waiting.pop() is some(region) {
    invariant every point: Point {
      layers_in(fitted, point) + layers_in(waiting, point) == layers_in(regions, point)
    }

    if gaps.narrow_gap(region, 2 * plan.trim) is some(gap) {
      waiting.append(gaps.part_at(region, gap, barriers).reversed())
    } else if fits_roll(plan, region) {
      fitted.push(region)
    } else {
      seam = forced_seam(plan, region)
      barriers.push(seam)
      waiting.append(group(split(region.patches, seam), barriers).reversed())
      barriers.pop()
    }
  }

  fitted
}

// Where the roll's width runs out, in a region that's too wide for it.
fn forced_seam(plan: Plan, region: Region) -> Line {
  (axis, floor) = (plan.pile.axis, region.bounds())
  full_width = carpet_of(plan, region).bounds.across(axis).from + plan.roll_width - plan.trim

  // If only a riser is over the edge, some of its tread has to go with it.
  Line { axis, at: min(full_width, floor.across(axis).to - 1), span: floor.along(axis) }
}
