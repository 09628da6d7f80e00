// Where one piece lies on both sides of a wall, both edges get their trim from the carpet that
// would have lain under that wall. If the wall is too thin for that, the piece has to be divided.
import ./geometry { Axis, Line, Point, Span }
import ./patches {
  Patch, Region, are_parts_of, covers, floor_in, floor_of, is_connected, keeps_to_one_side, layers,
  layers_in, layers_mean_cover, regions_of, runs_past, split,
}

part proofs/gaps

// Two points of a region that face each other across the line, with something else between them.
pub data Gap { near: Point, far: Point, line: Line }

// Past each edge of the region, there's at least this much room before any more of it.
pub spec fn has_room_past_edges(region: Region, least: Int) -> Bool {
  every axis: Axis {
    every near: Point {
      every far: Point { not is_narrow_gap(region, axis, near, far, least) }
    }
  }
}

// The region stops just after `near`, and is back at `far` less than `least` later.
pub spec fn is_narrow_gap(region: Region, axis: Axis, near: Point, far: Point, least: Int) -> Bool {
  near.along(axis) == far.along(axis)
    and 0 < far.across(axis) - near.across(axis) - 1 < least
    and covers(region, near)
    and covers(region, far)
    and not covers(region, near.plus(Point.on(axis, 0, 1)))
}

// The gap's line runs past both ends of the region, with one of its points on each side.
pub spec fn can_part(region: Region, gap: Gap) -> Bool {
  covers(region, gap.near)
    and covers(region, gap.far)
    and gap.near.across(gap.line.axis) < gap.line.at <= gap.far.across(gap.line.axis)
    and runs_past(gap.line, region.patches)
}

// Looks for two edges that face each other, and are less than `least` apart.
pub fn narrow_gap(region: Region, least: Size) -> Gap? {
  claim if result is none { has_room_past_edges(region, least) }
  claim if result is some(gap) {
    is_narrow_gap(region, gap.line.axis, gap.near, gap.far, least) and can_part(region, gap)
  }

  for i, near in region.patches {
    invariant every a in region.patches[..i] {
      every b in region.patches {
        is_clear(region, a, b, :horizontal, least) and is_clear(region, a, b, :vertical, least)
      }
    }

    surroundings = near.rect.grown(least)
    for j, far in region.patches {
      invariant every b in region.patches[..j] {
        is_clear(region, near, b, :horizontal, least)
          and is_clear(region, near, b, :vertical, least)
      }

      if not surroundings.overlaps(far.rect) { continue }
      if gap_between(region, near, far, :horizontal, least) is some(gap) { return gap }
      if gap_between(region, near, far, :vertical, least) is some(gap) { return gap }
    }
  }

  none
}

fn gap_between(region: Region, near: Patch, far: Patch, axis: Axis, least: Int) -> Gap? {
  proved require region.patches.has(near) and region.patches.has(far)
  claim if result is none { is_clear(region, near, far, axis, least) }
  claim if result is some(gap) {
    is_narrow_gap(region, gap.line.axis, gap.near, gap.far, least) and can_part(region, gap)
  }

  between = Span { from: near.rect.across(axis).to, to: far.rect.across(axis).from }
  if not 0 < between.length() < least { return none }
  facing = near.rect.along(axis).shared_with(far.rect.along(axis))
  along = try first_bare(region, Line { axis, at: between.from, span: facing })
  Gap {
    near: Point.on(axis, along, between.from - 1),
    far: Point.on(axis, along, between.to),
    line: Line { axis, at: between.middle(), span: region.bounds().along(axis) },
  }
}

// The first unit that the region doesn't cover, in the row or column that begins at the line.
fn first_bare(region: Region, line: Line) -> Int? {
  claim match result {
    some(along) => line.span.has(along) and not covers(region, Point.on(line.axis, along, line.at))
    none => covers_beside(region, line, line.span.to)
  }

  var along = line.span.from
  while along < line.span.to {
    point = Point.on(line.axis, along, line.at)
    patch = region.patches.first_where(patch => patch.rect.has(point)) else return along
    along = patch.rect.along(line.axis).to
  }

  none
}

// Cuts along the gap's line, but only where that's needed to part its two sides. So a seam in a
// doorway doesn't carry on through a room that happens to be in line with it.
pub fn part_at(region: Region, gap: Gap, barriers: [Line]) -> List<Region> {
  proved require can_part(region, gap)
  claim every point: Point { layers_in(result, point) == layers(region.patches, point) }
  claim every part in result {
    are_parts_of(part.patches, region.patches) and is_connected(part.patches, barriers)
  }

  claim floor_in(result) == floor_of(region.patches) and result.size >= 2

  (near, rest) = set_apart(split(region.patches, gap.line), barriers + [gap.line], gap.near)
  proof keeps_to_one_side(near.patches, barriers, gap.line)
  (far, others) = set_apart(rest, barriers, gap.far)
  regions_of(near.patches + others, barriers) + [far]
}

// What the region falls into if it's only divided at its narrow gaps.
pub fn parted_at_gaps(region: Region, least: Size, barriers: [Line]) -> List<Region> {
  claim every part in result { are_parts_of(part.patches, region.patches) }

  var parted = List<Region>(), waiting: List<Region> = [region]
  while waiting.pop() is some(next) {
    invariant every part in waiting { are_parts_of(part.patches, region.patches) }
    decreases 2 * floor_in(waiting) - waiting.size

    if narrow_gap(next, least) is some(gap) {
      waiting.append(part_at(next, gap, barriers))
    } else {
      parted.push(next)
    }
  }

  parted
}

// The patches that can be reached from the point, and those that can't.
fn set_apart(patches: [Patch], barriers: [Line], point: Point) -> (Region, List<Patch>) {
  proved require layers(patches, point) > 0
  claim covers(result.0, point)
  claim every square: Point {
    layers(result.0.patches, square) + layers(result.1, square) == layers(patches, square)
  }

  claim every patch in result.0.patches { patches.has(patch) }
  claim every patch in result.1 { patches.has(patch) }
  claim is_connected(result.0.patches, barriers)
  claim floor_of(result.0.patches) + floor_of(result.1) == floor_of(patches)

  var regions = regions_of(patches, barriers)
  proof some_region_covers(regions, point)
  at = regions.find_where(region => covers(region, point)) else panic("the point is on a patch")
  found = regions.remove(at)
  prove every square: Point {
    layers(regions.flat_map(region => region.patches), square) == layers_in(regions, square)
  } by {
    layers_of_all(regions, square)
  }

  proof floor_of_all(regions)
  (found, regions.flat_map(region => region.patches))
}
