// Divides the floor into the pieces that are cut from the roll.
import ./gaps { has_room_past_edges }
import ./geometry { Direction, Line, Point, Rect, Span }
import ./patches {
  Patch, Region, are_parts_of, covers, fewer_barriers_still_connect, floor_in, floor_of,
  is_connected, keeps_to_one_side, layers, layers_in, layers_mean_cover, passes_through, regions_of,
  runs_past, split, stays_in_its_pen, takes_its_neighbors,
}
import ./parts { Area, max_coordinate, max_riser }
import ./pattern { past_repeat }
import ./piles { own_piles }
import ./placing { is_in_whole_group, roll_edges }
import ./plan { Plan }
import ./roll { Shape }
import ./runs
import ./stairs { floor_and_risers, is_fenced }

part proofs/pieces

// The page takes no plan with more, since it would be too slow to open.
pub const max_pieces = 2000

// All of a region's floor is joined, so any patch of it tells which way it runs.
pub fn pile_of(plan: Plan, region: Region) -> Direction {
  region.patches[0].own_pile else plan.pile
}

// The carpet that a patch needs: itself, any riser, and the allowance all round.
pub spec fn needed_for(plan: Plan, patch: Patch) -> Rect {
  area = plan.areas.get(patch.area) else return patch.rect.grown(plan.trim)
  floor_and_risers(area, patch.rect).grown(plan.trim)
}

pub fn carpet_for(plan: Plan, patch: Patch) -> Rect {
  require patch.area < plan.areas.size
  claim result == needed_for(plan, patch) and result.holds(patch.rect.grown(plan.trim))
  claim patch.rect.grown(max_riser + plan.trim).holds(result)

  stairs.with_risers(plan.areas[patch.area], patch.rect).grown(plan.trim)
}

// A piece's carpet, as it lies on the floor.
pub fn carpet_of(plan: Plan, piece: Region) -> Shape {
  require every patch in piece.patches { patch.area < plan.areas.size }

  Shape(piece.patches.map(patch => carpet_for(plan, patch)))
}

pub fn fits_roll(plan: Plan, piece: Region) -> Bool {
  require every patch in piece.patches { patch.area < plan.areas.size }

  // Carpet that takes the roll's whole width still fits.
  claim result == is_no_wider_than(plan, piece, plan.roll_width)

  reach_of(plan, piece).length() <= plan.roll_width
}

pub spec fn can_be_cut(plan: Plan, region: Region) -> Bool {
  (every patch in region.patches { patch.area < plan.areas.size })
    and fits_roll(plan, region)
    and has_room_past_edges(region, 2 * plan.trim)
}

// An x or a y on the floor, or a little way off it.
pub type Coordinate = Int where -2 * max_coordinate <= it <= 2 * max_coordinate

// Where the roll runs out across the floor, for carpet that begins at `from`. The pattern only lets
// the roll's west or north edge lie whole repeats from `edge`.
pub fn roll_end(plan: Plan, edge: Coordinate, from: Coordinate) -> Int {
  claim from + least_width(plan) <= result <= from + plan.roll_width

  from - past_repeat(from - edge, plan.pattern.across) + plan.roll_width
}

// What a piece has of the roll's width, wherever the pattern makes it start.
pub spec fn least_width(plan: Plan) -> Int { plan.roll_width - max(plan.pattern.across - 1, 0) }

spec fn is_no_wider_than(plan: Plan, piece: Region, width: Int) -> Bool {
  axis = pile_of(plan, piece).axis
  every a in piece.patches {
    every b in piece.patches {
      needed_for(plan, b).across(axis).to - needed_for(plan, a).across(axis).from <= width
    }
  }
}

// The floor that a piece's carpet reaches over, across the pile.
pub fn reach_of(plan: Plan, piece: Region) -> Span {
  require every patch in piece.patches { patch.area < plan.areas.size }
  claim -max_coordinate - max_riser - plan.trim
    <= result.from
    < result.to
    <= max_coordinate + max_riser + plan.trim

  carpet_of(plan, piece).bounds.across(pile_of(plan, piece).axis)
}

// Whether the piece fits in what the pattern leaves it of the roll's width.
pub fn fits_at(plan: Plan, piece: Region, edge: Coordinate) -> Bool {
  require every patch in piece.patches { patch.area < plan.areas.size }
  claim if result {
    fits_roll(plan, piece)
  } else {
    not is_no_wider_than(plan, piece, least_width(plan))
  }

  carpet = reach_of(plan, piece)
  carpet.to <= roll_end(plan, edge, carpet.from)
}

pub spec fn can_be_cut_at(plan: Plan, region: Region, edge: Coordinate) -> Bool {
  can_be_cut(plan, region) and fits_at(plan, region, edge)
}

// The patch is in its own area and has that area's pile, and no barrier passes through it.
pub spec fn is_in_place(plan: Plan, patch: Patch, barriers: [Line]) -> Bool {
  patch.area < plan.areas.size
    and plan.areas[patch.area].rect.holds(patch.rect)
    and patch.own_pile == own_piles(plan.areas)[patch.area]
    and every barrier in barriers { not passes_through(barrier, patch) }
}

// Any of the region's floor can be reached from any other, without leaving it or crossing a
// barrier.
pub spec fn is_one_part(plan: Plan, region: Region, barriers: [Line]) -> Bool {
  is_connected(region.patches, barriers)
    and every patch in region.patches { is_in_place(plan, patch, barriers) }
}

// If any of the region is on a tread, all of it is on that tread.
pub spec fn keeps_to_one_step(area: Area, region: Region) -> Bool {
  :stairs(flight) = area.kind else return true
  every step in 0..flight.steps {
    every a in region.patches {
      every b in region.patches {
        if stairs.tread(area, flight, step).overlaps(a.rect) {
          stairs.tread(area, flight, step).holds(b.rect)
        }
      }
    }
  }
}

// However the region is made up of patches, each square of this area that it covers has its risers.
pub spec fn misses_no_riser(plan: Plan, area: Area, region: Region) -> Bool {
  every square: Rect {
    every patch in region.patches {
      if square.left < square.right
          and square.top < square.bottom
          and area.rect.holds(square)
          and patch.rect.holds(square) {
        needed_for(plan, patch).holds(floor_and_risers(area, square).grown(plan.trim))
      }
    }
  }
}

pub fn divide(plan: Plan) -> List<Region> {
  claim never panics
  claim barriers_in(plan) returns _  // The proof that the pattern matches has to name these.

  // Every patch of floor belongs to exactly one piece, and no piece covers anything else.
  claim every point: Point {
    result.count(piece => covers(piece, point)) == Int(plan.has_floor(point))
  }

  claim every piece in result { can_be_cut(plan, piece) }

  claim every piece in result { is_one_part(plan, piece, barriers_in(plan)) }
  claim every piece in result {
    every area in plan.areas {
      keeps_to_one_step(area, piece) and misses_no_riser(plan, area, piece)
    }
  }

  // A seam is only forced on an expanse that can't be cut as it is.
  claim every expanse in expanses(plan) {
    if every edge: Coordinate { can_be_cut_at(plan, expanse, edge) } { result.has(expanse) }
  }

  claim every at, expanse in expanses(plan) {
    if is_in_whole_group(plan, expanses(plan), at) { result.has(expanse) }
  }

  (whole, barriers) = (expanses(plan), barriers_in(plan))
  pieces = fit_each(plan, whole, roll_edges(plan, whole, barriers), barriers)
  prove every piece in pieces {
    every index, area in plan.areas {
      keeps_to_one_step(area, piece) and misses_no_riser(plan, area, piece)
    }
  } by {
    steps_are_apart(plan, piece, area, barriers_in(plan))
    risers_are_kept(plan, piece, index, barriers_in(plan))
  }

  prove every point: Point {
    pieces.count(piece => covers(piece, point)) == Int(plan.has_floor(point))
  } by {
    one_layer_is_one_piece(pieces, point)
  }

  pieces
}

// Whether any pile would make more than `most` pieces. This stops counting as soon as it knows.
pub fn has_too_many_pieces(plan: Plan, most: Int = max_pieces) -> Bool {
  (whole, barriers) = (expanses(plan), barriers_in(plan))

  // Opposite piles make the same pieces. If the plan can't take this turn, it can't take any.
  for pile in [plan.pile, plan.pile.turned_right()] {
    var turned = copy plan, count = 0
    turned.set_pile(pile) catch _ { continue }
    edges = roll_edges(turned, whole, barriers)
    for at, expanse in whole {
      count += fit_to_roll(turned, expanse, edges[at], barriers).size
      if count > most { return true }
    }
  }

  false
}

pub fn barriers_in(plan: Plan) -> List<Line> {
  claim every area in plan.areas { is_fenced(area, result) }
  claim every pin in plan.pins {
    any barrier in result { runs.is_run_of(plan, pin, barrier, result) }
  }

  runs.tucks_in(plan) + runs.pinned_runs(plan)
}

// The pieces that there would be if the roll had no limit to its width.
pub fn expanses(plan: Plan) -> List<Region> {
  claim every point: Point { layers_in(result, point) == Int(plan.has_floor(point)) }
  claim every expanse in result { is_one_part(plan, expanse, barriers_in(plan)) }

  // Floor that's open to an expanse is part of it.
  claim every expanse in result {
    every other in result {
      takes_its_neighbors(expanse.patches, other.patches, barriers_in(plan))
    }
  }

  claim never panics
  claim terminates

  barriers = barriers_in(plan)
  var parts = whole_areas(plan)
  for index, barrier in barriers {
    invariant every part in parts { is_in_place(plan, part, barriers[..index]) }

    parts = split(parts, barrier)
  }

  regions_of(parts, barriers)
}

fn whole_areas(plan: Plan) -> List<Patch> {
  claim every point: Point { layers(result, point) == Int(plan.has_floor(point)) }
  claim every patch in result { is_in_place(plan, patch, []) }

  piles = own_piles(plan.areas)
  var patches = List<Patch>()
  for index, area in plan.areas {
    invariant every point: Point {
      layers(patches, point) == Int(plan.areas[..index].any(done => done.rect.has(point)))
    }

    patches.push(Patch { rect: area.rect, area: index, own_pile: piles[index] })
  }

  patches
}

fn fit_each(plan: Plan, whole: [Region], edges: [Coordinate], barriers: [Line]) -> List<Region> {
  proved require edges.size == whole.size
    and every expanse in whole { is_one_part(plan, expanse, barriers) }
  proved require every area in plan.areas { is_fenced(area, barriers) }
  claim every point: Point { layers_in(result, point) == layers_in(whole, point) }
  claim every piece in result { can_be_cut(plan, piece) }
  claim every piece in result { is_one_part(plan, piece, barriers) }
  claim every at, expanse in whole {
    if can_be_cut_at(plan, expanse, edges[at]) { result.has(expanse) }
  }

  var pieces = List<Region>()
  for done, expanse in whole {
    pieces.append(fit_to_roll(plan, expanse, edges[done], barriers))
  }

  pieces
}

// Divides an expanse that has no room for its trim or is too wide for the roll, until its parts all
// fit. Thin walls come first, since a seam in a doorway often leaves both rooms narrow enough.
fn fit_to_roll(plan: Plan, expanse: Region, edge: Coordinate, barriers: [Line]) -> List<Region> {
  proved require is_one_part(plan, expanse, barriers)
  proved require every area in plan.areas { is_fenced(area, barriers) }
  claim every point: Point { layers_in(result, point) == layers(expanse.patches, point) }
  claim every piece in result { can_be_cut(plan, piece) }

  claim every piece in result { is_one_part(plan, piece, barriers) }
  claim if can_be_cut_at(plan, expanse, edge) { result.has(expanse) }

  var fitted = List<Region>(), waiting: List<Region> = [expanse]
  while waiting.pop() is some(region) {
    invariant every point: Point {
      layers_in(fitted, point) + layers_in(waiting, point) == layers(expanse.patches, point)
    }

    invariant if can_be_cut_at(plan, expanse, edge) { fitted.has(expanse) or waiting.has(expanse) }
    invariant every other in waiting { is_one_part(plan, other, barriers) }
    invariant every piece in fitted { is_one_part(plan, piece, barriers) }
    invariant every piece in fitted { can_be_cut(plan, piece) }

    // Each round either finishes some floor, or leaves the same floor in more regions.
    decreases 2 * floor_in(waiting) - waiting.size

    if forced_parts(plan, region, edge, barriers) is some(parts) {
      waiting.append(parts.reversed())
    } else {
      fitted.push(region)
    }
  }

  fitted
}

// What a region falls into at its next forced seam. This is none if it can be cut as it is.
fn forced_parts(plan: Plan, region: Region, edge: Coordinate, barriers: [Line]) -> List<Region>? {
  proved require is_one_part(plan, region, barriers)
  proved require every area in plan.areas { is_fenced(area, barriers) }
  claim if result is some(parts) {
    parts.size >= 2 and floor_in(parts) == floor_of(region.patches)
  }

  claim (result is none) == can_be_cut_at(plan, region, edge)

  claim if result is some(parts) {
    every point: Point { layers_in(parts, point) == layers(region.patches, point) }
  }

  claim if result is some(parts) {
    every part in parts { is_one_part(plan, part, barriers) }
  }

  if gaps.narrow_gap(region, 2 * plan.trim) is some(gap) {
    return gaps.part_at(region, gap, barriers)
  }

  if fits_at(plan, region, edge) { return none }
  proof is_wider_than_one(plan, region, barriers)
  cut_through(region, forced_seam(plan, region, edge), barriers)
}

fn cut_through(region: Region, seam: Line, barriers: [Line]) -> List<Region> {
  proved require divides(seam, region)
  claim every point: Point { layers_in(result, point) == layers(region.patches, point) }
  claim every part in result {
    are_parts_of(part.patches, region.patches) and is_connected(part.patches, barriers)
  }

  claim result.size >= 2 and floor_in(result) == floor_of(region.patches)

  parts = regions_of(split(region.patches, seam), barriers + [seam])
  prove every part in parts { is_connected(part.patches, barriers) } by {
    fewer_barriers_still_connect(part.patches, barriers, seam)
  }

  prove parts.size >= 2 by {
    if parts.size == 1 {
      keeps_to_one_side(parts[0].patches, barriers, seam)
      if region.patches.first_where(patch => patch.rect.across(seam.axis).from < seam.at)
          is some(patch) {
        corner = Point { x: patch.rect.left, y: patch.rect.top }
        layers_mean_cover(region.patches, corner)
        layers_mean_cover(parts[0].patches, corner)
      }

      if region.patches.first_where(patch => patch.rect.across(seam.axis).to > seam.at)
          is some(patch) {
        corner = Point { x: patch.rect.right - 1, y: patch.rect.bottom - 1 }
        layers_mean_cover(region.patches, corner)
        layers_mean_cover(parts[0].patches, corner)
      }
    }
  }

  parts
}

// The line runs past both ends of the region, and has some of it on each side.
spec fn divides(line: Line, region: Region) -> Bool {
  (any patch in region.patches { patch.rect.across(line.axis).from < line.at })
    and (any patch in region.patches { patch.rect.across(line.axis).to > line.at })
    and runs_past(line, region.patches)
}

// Where the roll's width runs out, in a region that's too wide for it.
fn forced_seam(plan: Plan, region: Region, edge: Coordinate) -> Line {
  proved require every patch in region.patches { patch.area < plan.areas.size }
  proved require region.bounds().across(pile_of(plan, region).axis).length() > 1
  claim divides(result, region) and result.axis == pile_of(plan, region).axis

  (axis, floor) = (pile_of(plan, region).axis, region.bounds())
  full_width = roll_end(plan, edge, reach_of(plan, region).from) - plan.trim

  // If only a riser is over the edge, some of its tread has to go with it.
  Line { axis, at: min(full_width, floor.across(axis).to - 1), span: floor.along(axis) }
}
