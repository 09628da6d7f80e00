// Pieces whose patterns have to agree form a group. They're tied by a seam, or by being in one
// flight.
import ./carpet { pile_of }
import ./expanses { barriers_in, flights_are_apart, is_in_place, is_one_part }
import ./geometry { Axis, Direction, Line, Point, Rect, zero }
import ./parts { max_coordinate }
import ./patches { Patch, Region, are_open, is_all_or_none, is_closed, opens_onto }
import ./plan { Plan }
import ./runs
import ./seams { Stitch, is_on }
import ./stairs

part proofs/groups

// The patches lie on either side of the stitch.
pub spec fn lie_across(before: Patch, after: Patch, stitch: Stitch) -> Bool {
  before.rect.across(stitch.axis).to == stitch.at
    and after.rect.across(stitch.axis).from == stitch.at
    and before.rect.along(stitch.axis).has(stitch.along)
    and after.rect.along(stitch.axis).has(stitch.along)
}

// The pattern needn't carry on where carpet is tucked in at a step, or at a seam that was drawn
// wholly in a doorway if the plan says so.
pub spec fn is_excused(plan: Plan, stitch: Stitch) -> Bool {
  (any tuck in runs.tucks_in(plan) { is_on(tuck, stitch) })
    or (not plan.matches_under_doors and any run in runs.pinned_runs(plan) {
      is_on(run, stitch) and runs.is_under_a_door(plan, run)
    })
}

// They meet, and not just where carpet is tucked in at a step. A seam under a door counts.
pub spec fn meet_at_a_seam(plan: Plan, a: Region, b: Region) -> Bool {
  opaque

  any before in a.patches {
    any after in b.patches {
      any stitch: Stitch {
        lie_across(before, after, stitch)
          and every tuck in runs.tucks_in(plan) { not is_on(tuck, stitch) }
      }
    }
  }
}

pub spec fn meet_at_a_match(plan: Plan, a: Region, b: Region) -> Bool {
  opaque

  any before in a.patches {
    any after in b.patches {
      any stitch: Stitch {
        lie_across(before, after, stitch) and not is_excused(plan, stitch)
      }
    }
  }
}

pub spec fn are_tied(plan: Plan, a: Region, b: Region) -> Bool {
  opaque

  meet_at_a_match(plan, a, b) or meet_at_a_match(plan, b, a) or share_a_flight(plan, a, b)
}

// The point from which a piece's pattern is measured. It looks alike on every piece of a group.
pub fn origin_of(plan: Plan, piece: Region) -> Point {
  require piece.patches[0].area < plan.areas.size

  origin_in(plan, piece.patches[0])
}

pub fn origin_in(plan: Plan, patch: Patch) -> Point {
  require patch.area < plan.areas.size
  claim result.x.abs() <= max_coordinate and result.y.abs() <= max_coordinate

  stairs.nose_of(plan.areas[patch.area], patch.rect) else zero
}

// For each piece, the one that stands for its group.
pub fn groups_of(plan: Plan, pieces: [Region]) -> List<Size> {
  require every piece in pieces { piece.patches[0].area < plan.areas.size }
  claim result.size == pieces.size and every group in result { group < pieces.size }
  claim plan.pattern.is_plain() or keeps_ties(plan, pieces, result, pieces.size)

  var groups = List.filled_by(pieces.size, index => Size(index))
  if plan.pattern.is_plain() { return groups }

  (breaks, outlines) = (breaks_in(plan), pieces.map(piece => piece.bounds()))
  for later in 0..pieces.size {
    for earlier in 0..later {
      invariant groups.size == pieces.size and every group in groups { group < pieces.size }
      invariant keeps_ties(plan, pieces, groups, later)
      invariant every done in 0..earlier {
        if are_tied(plan, pieces[done], pieces[later]) { groups[done] == groups[later] }
      }

      (kept, merged) = (groups[earlier], groups[later])
      if kept != merged
          and is_tie(
            plan,
            pieces[earlier],
            pieces[later],
            outlines[earlier],
            outlines[later],
            breaks,
          ) {
        groups = groups.map(group => if group == merged { kept } else { group })
      }
    }
  }

  groups
}

// Among the first `count` pieces, any two that are tied are in one group.
pub spec fn keeps_ties(plan: Plan, pieces: [Region], groups: [Size], count: Int) -> Bool {
  require count <= pieces.size and count <= groups.size

  every later in 0..count {
    every earlier in 0..later {
      if are_tied(plan, pieces[earlier], pieces[later]) { groups[earlier] == groups[later] }
    }
  }
}

fn is_tie(plan: Plan, one: Region, other: Region, near: Rect, far: Rect, breaks: [Line]) -> Bool {
  proved require near == one.bounds() and far == other.bounds() and are_excused(plan, breaks)
  claim if are_tied(plan, one, other) { result }

  share_a_flight(plan, one, other)
    or (near.grown(1).overlaps(far) and share_a_seam(one, other, breaks))
}

spec fn are_excused(plan: Plan, lines: [Line]) -> Bool {
  every line in lines {
    every stitch: Stitch {
      if is_on(line, stitch) { is_excused(plan, stitch) }
    }
  }
}

// The lines that the pattern needn't carry on across.
fn breaks_in(plan: Plan) -> List<Line> {
  claim are_excused(plan, result)

  if plan.matches_under_doors { return runs.tucks_in(plan) }

  // A seam under a door still has to match if a longer one was drawn over it.
  drawn = runs.pinned_runs(plan)
  longer = drawn.filter(run => not runs.is_under_a_door(plan, run))
  under_doors = drawn.filter(run => runs.is_under_a_door(plan, run))
  runs.tucks_in(plan) + under_doors.filter(run => not longer.any(other => other.overlaps(run)))
}

pub fn share_a_flight(plan: Plan, one: Region, other: Region) -> Bool {
  area = one.patches[0].area
  area == other.patches[0].area and plan.areas.get(area)?.kind is some(:stairs(_))
}

fn share_a_seam(one: Region, other: Region, breaks: [Line]) -> Bool {
  one.patches.any(a => other.patches.any(b => must_agree(a, b, breaks)))
}

fn must_agree(a: Patch, b: Patch, breaks: [Line]) -> Bool {
  border = a.rect.border_with(b.rect) else return false
  not breaks.any(line => line.holds(border))
}
