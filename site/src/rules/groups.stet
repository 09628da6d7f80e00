// Pieces whose patterns have to agree form a group. They're tied by a seam, or by being in one
// flight.
import ./geometry { Line, Point, zero }
import ./patches { Patch, Region }
import ./plan { Plan }
import ./runs
import ./stairs

// The point from which a piece's pattern is measured. It looks alike on every piece of a group.
pub fn origin_of(plan: Plan, piece: Region) -> Point {
  require piece.patches[0].area < plan.areas.size

  stairs.nose_of(plan.areas[piece.patches[0].area], piece.patches[0].rect) else zero
}

// For each piece, the one that stands for its group.
pub fn groups_of(plan: Plan, pieces: [Region]) -> List<Size> {
  require every piece in pieces { piece.patches[0].area < plan.areas.size }

  var groups = List.filled_by(pieces.size, index => Size(index))
  if plan.pattern.is_plain() { return groups }

  (breaks, outlines) = (breaks_in(plan), pieces.map(piece => piece.bounds()))
  for later in 0..pieces.size {
    surroundings = outlines[later].grown(1)
    for earlier in 0..later {
      (kept, merged) = (groups[earlier], groups[later])
      if kept == merged { continue }
      (one, other) = (pieces[earlier], pieces[later])
      if share_a_flight(plan, one, other)
          or (surroundings.overlaps(outlines[earlier]) and share_a_seam(one, other, breaks)) {
        groups = groups.map(group => if group == merged { kept } else { group })
      }
    }
  }

  groups
}

// The lines that the pattern needn't carry on across.
fn breaks_in(plan: Plan) -> List<Line> {
  if plan.matches_under_doors { return runs.tucks_in(plan) }

  // A seam under a door still has to match if a longer one was drawn over it.
  drawn = runs.pinned_runs(plan)
  longer = drawn.filter(run => not runs.is_in_doorway(plan, run))
  runs.tucks_in(plan) + drawn.filter(run => not longer.any(other => other.overlaps(run)))
}

fn share_a_flight(plan: Plan, one: Region, other: Region) -> Bool {
  require one.patches[0].area < plan.areas.size

  area = one.patches[0].area
  area == other.patches[0].area and plan.areas[area].kind is :stairs(_)
}

fn share_a_seam(one: Region, other: Region, breaks: [Line]) -> Bool {
  one.patches.any(a => other.patches.any(b => must_agree(a, b, breaks)))
}

fn must_agree(a: Patch, b: Patch, breaks: [Line]) -> Bool {
  border = a.rect.border_with(b.rect) else return false
  not breaks.any(line => line.holds(border))
}
