part of groups

// Floor that no tuck divides is all on one step, or all off the stairs.
pub proof fn neighbors_share_an_origin(plan: Plan, before: Patch, after: Patch, stitch: Stitch) {
  require is_in_place(plan, before, runs.tucks_in(plan))
    and is_in_place(plan, after, runs.tucks_in(plan))
  require lie_across(before, after, stitch)
  require every tuck in runs.tucks_in(plan) { not is_on(tuck, stitch) }
  claim origin_in(plan, before) == origin_in(plan, after)
  claim before.area == after.area
    or (plan.areas[before.area].flight() is none and plan.areas[after.area].flight() is none)

  prove stairs.is_fenced(plan.areas[before.area], runs.tucks_in(plan))
  prove stairs.is_fenced(plan.areas[after.area], runs.tucks_in(plan))

  if plan.areas[before.area].kind is :stairs(flight) {
    stairs.treads_fill_the_flight(plan.areas[before.area], flight, 0)
  }

  if plan.areas[after.area].kind is :stairs(flight) {
    stairs.treads_fill_the_flight(plan.areas[after.area], flight, 0)
  }

  prove before.area == after.area
    or (plan.areas[before.area].flight() is none and plan.areas[after.area].flight() is none)
}

proof fn open_patches_agree(plan: Plan, before: Patch, after: Patch, axis: Axis) {
  require is_in_place(plan, before, barriers_in(plan))
    and is_in_place(plan, after, barriers_in(plan))
  claim if opens_onto(before.rect, after.rect, axis, barriers_in(plan)) {
    origin_in(plan, before) == origin_in(plan, after)
      and pile_on(plan, before) == pile_on(plan, after)
  }

  if opens_onto(before.rect, after.rect, axis, barriers_in(plan)) {
    along = max(before.rect.along(axis).from, after.rect.along(axis).from)
    stitch = Stitch { axis, at: after.rect.across(axis).from, along }

    // Any one stitch of the opening gives them one origin, and shows that their areas are joined.
    neighbors_share_an_origin(plan, before, after, stitch)
  }
}

pub proof fn has_one_origin(plan: Plan, piece: Region) {
  require is_one_part(plan, piece, barriers_in(plan))
  claim every patch in piece.patches { origin_in(plan, patch) == origin_of(plan, piece) }

  picked = piece.patches.filter(patch => origin_in(plan, patch) == origin_of(plan, piece))
  prove every a in piece.patches {
    every b in piece.patches {
      if are_open(a, b, barriers_in(plan)) { origin_in(plan, a) == origin_in(plan, b) }
    }
  } by {
    // Either patch can come first, on either axis.
    open_patches_agree(plan, a, b, :horizontal)
    open_patches_agree(plan, a, b, :vertical)
    open_patches_agree(plan, b, a, :horizontal)
    open_patches_agree(plan, b, a, :vertical)
  }

  prove is_closed(piece.patches, picked, barriers_in(plan))
  prove is_all_or_none(piece.patches, picked)
}

pub proof fn seam_ties(plan: Plan, a: Region, b: Region) {
  require is_one_part(plan, a, barriers_in(plan)) and is_one_part(plan, b, barriers_in(plan))
  require meet_at_a_match(plan, a, b)
  claim are_tied(plan, a, b) and are_tied(plan, b, a) and origin_of(plan, a) == origin_of(plan, b)

  has_one_origin(plan, a)
  has_one_origin(plan, b)
  prove every before in a.patches {
    every after in b.patches {
      every stitch: Stitch {
        if lie_across(before, after, stitch) and not is_excused(plan, stitch) {
          origin_of(plan, a) == origin_of(plan, b)
        }
      }
    }
  } by {
    neighbors_share_an_origin(plan, before, after, stitch)
  }
}

pub proof fn flight_ties(plan: Plan, a: Region, one: Patch, b: Region, other: Patch) {
  require is_one_part(plan, a, barriers_in(plan)) and is_one_part(plan, b, barriers_in(plan))
  require a.patches.has(one) and b.patches.has(other) and one.area == other.area
  require plan.areas[one.area].flight() is not none
  claim are_tied(plan, a, b) and are_tied(plan, b, a)

  flights_are_apart(plan, a, one, a.patches[0], barriers_in(plan))
  flights_are_apart(plan, b, other, b.patches[0], barriers_in(plan))
}

spec fn pile_on(plan: Plan, patch: Patch) -> Direction { patch.own_pile else plan.pile }

// Floor that no tuck divides is in one area, or in two that are joined.
proof fn neighbors_share_a_pile(plan: Plan, before: Patch, after: Patch, stitch: Stitch) {
  require is_in_place(plan, before, runs.tucks_in(plan))
    and is_in_place(plan, after, runs.tucks_in(plan))
  require lie_across(before, after, stitch)
  require every tuck in runs.tucks_in(plan) { not is_on(tuck, stitch) }
  claim pile_on(plan, before) == pile_on(plan, after)

  neighbors_share_an_origin(plan, before, after, stitch)
}

pub proof fn has_one_pile(plan: Plan, piece: Region) {
  require is_one_part(plan, piece, barriers_in(plan))
  claim every patch in piece.patches { pile_on(plan, patch) == pile_of(plan, piece) }

  picked = piece.patches.filter(patch => pile_on(plan, patch) == pile_of(plan, piece))
  prove every a in piece.patches {
    every b in piece.patches {
      if are_open(a, b, barriers_in(plan)) { pile_on(plan, a) == pile_on(plan, b) }
    }
  } by {
    open_patches_agree(plan, a, b, :horizontal)
    open_patches_agree(plan, a, b, :vertical)
    open_patches_agree(plan, b, a, :horizontal)
    open_patches_agree(plan, b, a, :vertical)
  }

  prove is_closed(piece.patches, picked, barriers_in(plan))
  prove is_all_or_none(piece.patches, picked)
}

pub proof fn seam_keeps_the_pile(plan: Plan, a: Region, b: Region) {
  require is_one_part(plan, a, barriers_in(plan)) and is_one_part(plan, b, barriers_in(plan))
  claim if meet_at_a_seam(plan, a, b) { pile_of(plan, a) == pile_of(plan, b) }
  claim if meet_at_a_match(plan, a, b) { meet_at_a_seam(plan, a, b) }

  has_one_pile(plan, a)
  has_one_pile(plan, b)
  prove every before in a.patches {
    every after in b.patches {
      every stitch: Stitch {
        if lie_across(before, after, stitch)
            and every tuck in runs.tucks_in(plan) { not is_on(tuck, stitch) } {
          pile_of(plan, a) == pile_of(plan, b)
        }
      }
    }
  } by {
    neighbors_share_a_pile(plan, before, after, stitch)
  }
}
