part of patches

proof fn stays_connected(patches: [Patch], from: Patch, added: Patch, barriers: [Line]) {
  require is_connected(patches, barriers) and patches.has(from) and are_open(from, added, barriers)
  claim is_connected(patches + [added], barriers)
}

proof fn order_is_ignored(a: [Patch], b: [Patch], barriers: [Line]) {
  require is_connected(a, barriers)
  require every patch in a { b.has(patch) }
  require every patch in b { a.has(patch) }
  claim is_connected(b, barriers)
}

pub proof fn fewer_barriers_still_connect(patches: [Patch], barriers: [Line], extra: Line) {
  require is_connected(patches, barriers + [extra])
  claim is_connected(patches, barriers)
}

// A barrier runs all along this side of the rectangle.
pub spec fn is_barred(pen: Rect, axis: Axis, at: Int, barriers: [Line]) -> Bool {
  any barrier in barriers {
    barrier.axis == axis
      and barrier.at == at
      and barrier.span.from <= pen.along(axis).from
      and pen.along(axis).to <= barrier.span.to
  }
}

// A connected region can't be partly in a rectangle that has barriers all round it.
pub proof fn stays_in_its_pen(patches: [Patch], pen: Rect, barriers: [Line]) {
  require is_connected(patches, barriers) and pen.left < pen.right and pen.top < pen.bottom
  require every patch in patches {
    every barrier in barriers { not passes_through(barrier, patch) }
  }

  require is_barred(pen, :horizontal, pen.top, barriers)
    and is_barred(pen, :horizontal, pen.bottom, barriers)
  require is_barred(pen, :vertical, pen.left, barriers)
    and is_barred(pen, :vertical, pen.right, barriers)
  claim every a in patches {
    every b in patches {
      if pen.overlaps(a.rect) { pen.holds(b.rect) }
    }
  }

  inside = patches.filter(patch => pen.holds(patch.rect))
  prove is_all_or_none(patches, inside)
}

pub proof fn layers_mean_cover(patches: [Patch], point: Point) {
  claim (layers(patches, point) > 0) == any patch in patches { patch.rect.has(point) }
}

// A connected region is all on one side of a barrier that runs past both of its ends.
pub proof fn keeps_to_one_side(patches: [Patch], barriers: [Line], line: Line) {
  require is_connected(patches, barriers + [line])
  require runs_past(line, patches) and every patch in patches { not passes_through(line, patch) }

  claim every a in patches {
    every b in patches {
      if a.rect.across(line.axis).from < line.at { b.rect.across(line.axis).to <= line.at }
    }
  }

  before = patches.filter(patch => patch.rect.across(line.axis).to <= line.at)
  prove is_closed(patches, before, barriers + [line])
}
