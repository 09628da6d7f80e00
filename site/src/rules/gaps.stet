// Where one piece lies on both sides of a wall, both edges get their trim from the carpet that
// would have lain under that wall. If the wall is too thin for that, the piece has to be divided.
import ./geometry { Axis, Line, Point, Span }
import ./patches { Patch, Region, covers, group, split }

// Two points of a region that face each other across the line, with something else between them.
pub data Gap { near: Point, far: Point, line: Line }

// Looks for two edges that face each other, and are less than `least` apart.
pub fn narrow_gap(region: Region, least: Int) -> Gap? {
  for axis in [Axis.horizontal, :vertical] {
    for near in region.patches {
      for far in region.patches {
        between = Span { from: near.rect.across(axis).to, to: far.rect.across(axis).from }
        if not (0 < between.length() < least) { continue }
        facing = near.rect.along(axis).shared_with(far.rect.along(axis))
        along = first_bare(region, Line { axis, at: between.from, span: facing }) else continue
        return Gap {
          near: Point.on(axis, along, between.from - 1),
          far: Point.on(axis, along, between.to),
          line: Line { axis, at: between.middle(), span: region.bounds().along(axis) },
        }
      }
    }
  }

  none
}

// The first unit that the region doesn't cover, in the row or column that begins at the line.
fn first_bare(region: Region, line: Line) -> Int? {
  var along = line.span.from
  while along < line.span.to {
    point = Point.on(line.axis, along, line.at)
    patch = region.patches.first_where(patch => patch.rect.has(point)) else return along
    along = patch.rect.along(line.axis).to
  }

  none
}

// Cuts along the gap's line, but only where that's needed to part its two sides. So a seam in a
// doorway doesn't carry on through a room that happens to be in line with it.
pub fn part_at(region: Region, gap: Gap, barriers: [Line]) -> List<Region> {
  (near, rest) = set_apart(split(region.patches, gap.line), barriers + [gap.line], gap.near)
  (far, others) = set_apart(rest, barriers, gap.far)
  group(near.patches + others, barriers) + [far]
}

// The patches that can be reached from the point, and those that can't.
fn set_apart(patches: [Patch], barriers: [Line], point: Point) -> (Region, List<Patch>) {
  var regions = group(patches, barriers)
  at = regions.find_where(region => covers(region, point)) else panic("the point is on a patch")
  found = regions.remove(at)
  (found, regions.flat_map(region => region.patches))
}
