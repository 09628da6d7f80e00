// Floor is divided by splitting rectangles and sorting them into regions. Neither step can lose a
// point or double one, however the lines fall.
import ./geometry { Line, Point, Rect, Span, bounds }

// A rectangle of floor, within the plan's area at this position.
pub data Patch { rect: Rect, area: Size }

// Patches that make one sheet of carpet.
pub data Region { patches: List<Patch> }

pub spec fn layers(patches: [Patch], point: Point) -> Int {
  patches.count(patch => patch.rect.has(point))
}

pub spec fn layers_in(regions: [Region], point: Point) -> Int {
  regions.sum(region => layers(region.patches, point))
}

pub fn covers(piece: Region, point: Point) -> Bool {
  piece.patches.any(patch => patch.rect.has(point))
}

pub fn Region.bounds(self) -> Rect { bounds(@patches.map(patch => patch.rect)) }

// Splits each patch that the line passes through.
pub fn split(patches: [Patch], line: Line) -> List<Patch> {
  claim every point: Point { layers(result, point) == layers(patches, point) }

  var parts = List<Patch>()
  for patch in patches {
    across = patch.rect.across(line.axis)
    if across.surrounds(line.at) and patch.rect.along(line.axis).overlaps(line.span) {
      parts.push(patch.narrowed(line, Span { ..across, to: line.at }))
      parts.push(patch.narrowed(line, Span { ..across, from: line.at }))
    } else {
      parts.push(patch)
    }
  }

  parts
}

fn Patch.narrowed(self, line: Line, across: Span) -> Patch {
  Patch { ..self, rect: @rect.with_span(line.axis.other(), across) }
}

// Two patches are in the same region if one can be reached from the other without crossing a
// barrier. The regions are in the order of their first patches.
pub fn group(patches: [Patch], barriers: [Line]) -> List<Region> {
  claim every point: Point { layers_in(result, point) == layers(patches, point) }

  (labels, count) = label(patches, barriers)
  var regions = List.filled(count, Region { patches: [] })
  for index, patch in patches { regions[labels[index]].patches.push(patch) }
  regions
}

// Gives each patch the number of its region, and says how many regions there are.
fn label(patches: [Patch], barriers: [Line]) -> (List<Int>, Size) {
  unlabeled = -1
  var labels = List.filled(patches.size, unlabeled), count: Size = 0
  for first in 0..patches.size {
    if labels[first] != unlabeled { continue }
    labels[first] = count
    var reached: List<Int> = [first]
    while reached.pop() is some(from) {
      for to, patch in patches {
        if labels[to] == unlabeled and are_joined(patches[from], patch, barriers) {
          labels[to] = count
          reached.push(to)
        }
      }
    }

    count += 1
  }

  (labels, count)
}

// Patches are split wherever a barrier ends, so a barrier covers all of a border or none of it.
fn are_joined(a: Patch, b: Patch, barriers: [Line]) -> Bool {
  border = a.rect.border_with(b.rect) else return false
  not barriers.any(barrier => barrier.overlaps(border))
}
