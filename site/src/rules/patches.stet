// Floor is divided by splitting rectangles and sorting them into regions. Neither step can lose a
// point or double one, however the lines fall.
import ./geometry { Axis, Direction, Line, Point, Rect, Span, bounds }
import ./parts { sheet }

part proofs/patches

// A rectangle of floor, within the plan's area at this position. With no pile of its own, it runs
// as the plan does.
pub data Patch { rect: Rect, area: Size, own_pile: Direction? }
  where rect.left < rect.right and rect.top < rect.bottom and sheet.holds(rect)

// Patches that hold together as one stretch of carpet.
pub data Region { patches: List<Patch> } where patches.size > 0

pub spec fn layers(patches: [Patch], point: Point) -> Int {
  patches.count(patch => patch.rect.has(point))
}

pub spec fn layers_in(regions: [Region], point: Point) -> Int {
  regions.sum(region => layers(region.patches, point))
}

// These measure the floor that's left to divide, which shows that dividing it ends.
pub spec fn size_of(patch: Patch) -> Int {
  claim result >= 1

  (patch.rect.right - patch.rect.left) * (patch.rect.bottom - patch.rect.top)
}

pub spec fn floor_of(patches: [Patch]) -> Int {
  claim result >= patches.size

  patches.sum(size_of)
}

pub spec fn floor_in(regions: [Region]) -> Int {
  claim result >= regions.size

  regions.sum(region => floor_of(region.patches))
}

pub spec fn are_parts_of(parts: [Patch], wholes: [Patch]) -> Bool {
  every part in parts {
    any whole in wholes {
      part.area == whole.area and part.own_pile == whole.own_pile and whole.rect.holds(part.rect)
    }
  }
}

pub spec fn passes_through(line: Line, patch: Patch) -> Bool {
  patch.rect.across(line.axis).surrounds(line.at)
    and patch.rect.along(line.axis).overlaps(line.span)
}

pub spec fn runs_past(line: Line, patches: [Patch]) -> Bool {
  every patch in patches {
    line.span.from <= patch.rect.along(line.axis).from
      and patch.rect.along(line.axis).to <= line.span.to
  }
}

// `before` ends where `after` begins, for some length, and there's no barrier on that length.
pub spec fn opens_onto(before: Rect, after: Rect, axis: Axis, barriers: [Line]) -> Bool {
  at = after.across(axis).from
  shared = before.along(axis).shared_with(after.along(axis))
  before.across(axis).to == at and shared.from < shared.to and every barrier in barriers {
    not (barrier.axis == axis and barrier.at == at and barrier.span.overlaps(shared))
  }
}

pub spec fn are_open(a: Patch, b: Patch, barriers: [Line]) -> Bool {
  opens_onto(a.rect, b.rect, :horizontal, barriers)
    or opens_onto(a.rect, b.rect, :vertical, barriers)
    or opens_onto(b.rect, a.rect, :horizontal, barriers)
    or opens_onto(b.rect, a.rect, :vertical, barriers)
}

// Whenever some of the patches are picked out, but not all, one of them is open to one of the rest.
pub spec fn is_connected(patches: [Patch], barriers: [Line]) -> Bool {
  every picked: List<Patch> {
    if is_closed(patches, picked, barriers) { is_all_or_none(patches, picked) }
  }
}

pub spec fn is_closed(patches: [Patch], picked: [Patch], barriers: [Line]) -> Bool {
  every a in patches {
    every b in patches {
      if are_open(a, b, barriers) { picked.has(a) == picked.has(b) }
    }
  }
}

pub spec fn is_all_or_none(patches: [Patch], picked: [Patch]) -> Bool {
  every a in patches {
    every b in patches { picked.has(a) == picked.has(b) }
  }
}

// Each patch that's open to one of these is one of them too.
pub spec fn takes_its_neighbors(some_patches: [Patch], patches: [Patch], barriers: [Line]) -> Bool {
  every a in some_patches {
    every b in patches {
      if are_open(a, b, barriers) { some_patches.has(b) }
    }
  }
}

pub fn covers(piece: Region, point: Point) -> Bool {
  piece.patches.any(patch => patch.rect.has(point))
}

pub fn Region.bounds(self) -> Rect { bounds(@patches.map(patch => patch.rect)) }

// Splits each patch that the line passes through.
pub fn split(patches: [Patch], line: Line) -> List<Patch> {
  claim every point: Point { layers(result, point) == layers(patches, point) }
  claim every part in result { not passes_through(line, part) }
  claim are_parts_of(result, patches) and floor_of(result) == floor_of(patches)

  var parts = List<Patch>()
  for patch in patches {
    across = patch.rect.across(line.axis)
    if across.surrounds(line.at) and patch.rect.along(line.axis).overlaps(line.span) {
      parts.push(patch.narrowed(line, Span { ..across, to: line.at }))
      parts.push(patch.narrowed(line, Span { ..across, from: line.at }))
    } else {
      parts.push(patch)
    }
  }

  parts
}

fn Patch.narrowed(self, line: Line, across: Span) -> Patch {
  Patch { ..self, rect: @rect.with_span(line.axis.other(), across) }
}

// Two patches are in the same region if one can be reached from the other without crossing a
// barrier. The regions are in the order of their first patches.
pub fn regions_of(patches: [Patch], barriers: [Line]) -> List<Region> {
  claim every point: Point { layers_in(result, point) == layers(patches, point) }
  claim every region in result {
    every patch in region.patches { patches.has(patch) }
  }

  claim every region in result { is_connected(region.patches, barriers) }
  claim every region in result { takes_its_neighbors(region.patches, patches, barriers) }
  claim floor_in(result) == floor_of(patches)
  claim terminates

  var regions = List<Region>(), left = patches.list()
  while not left.is_empty() {
    invariant every point: Point {
      layers_in(regions, point) + layers(left, point) == layers(patches, point)
    }

    invariant floor_in(regions) + floor_of(left) == floor_of(patches)
    invariant every patch in left { patches.has(patch) }
    invariant takes_its_neighbors(left, patches, barriers)
    invariant every region in regions { takes_its_neighbors(region.patches, patches, barriers) }
    decreases left.size

    (region, rest) = first_region(left, barriers)
    regions.push(region)
    left = rest
  }

  regions
}

// The region that the first patch is in, and the patches that aren't in it.
fn first_region(patches: [Patch], barriers: [Line]) -> (Region, List<Patch>) {
  require patches.size > 0
  claim is_permutation(result.0.patches + result.1, patches)
  claim is_connected(result.0.patches, barriers)
  claim every a in result.0.patches {
    every b in result.1 { not are_open(a, b, barriers) }
  }

  reached = reach(patches, barriers)
  inside = patches.filter(patch => reached.has(patch))
  proof order_is_ignored(reached, inside, barriers)
  (Region { patches: inside }, patches.filter(patch => not reached.has(patch)))
}

// The patches that can be reached from the first, each after one that it's open to.
fn reach(patches: [Patch], barriers: [Line]) -> List<Patch> {
  require patches.size > 0
  claim result.has(patches[0]) and every patch in result { patches.has(patch) }
  claim is_connected(result, barriers) and takes_its_neighbors(result, patches, barriers)
  claim terminates

  var reached: List<Patch> = [patches[0]], is_reached = List.filled(patches.size, false), done = 0
  is_reached[0] = true
  while done < reached.size {
    invariant is_reached.size == patches.size and reached.size == is_reached.count(it => it)
    invariant every at, patch in patches {
      if is_reached[at] { reached.has(patch) }
    }

    // Each patch that's been dealt with has had all of its neighbors added.
    invariant every i in 0..done {
      every j in 0..patches.size {
        is_reached[j] or not are_open(reached[i], patches[j], barriers)
      }
    }

    decreases patches.size - done

    from = reached[done]
    for at, patch in patches {
      if not is_reached[at] and from.is_open_to(patch, barriers) {
        proof stays_connected(reached, from, patch, barriers)
        is_reached[at] = true
        reached.push(patch)
      }
    }

    done += 1
  }

  reached
}

// Patches are split wherever a barrier ends, so a barrier covers all of a border or none of it.
pub fn Patch.is_open_to(self, other: Patch, barriers: [Line]) -> Bool {
  claim result == are_open(self, other, barriers)

  border = @rect.border_with(other.rect) else return false
  not barriers.any(barrier => barrier.overlaps(border))
}
