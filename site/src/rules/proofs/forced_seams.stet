part of forced_seams

// Wherever a piece starts, the roll has room for an inch of floor, with one riser and the trim. No
// inch has two.
proof fn is_wider_than_one(plan: Plan, region: Region, barriers: [Line]) {
  require is_one_part(plan, region, barriers)
    and not is_no_wider_than(plan, region, least_width(plan))
  require every area in plan.areas { is_fenced(area, barriers) }

  spec axis = pile_of(plan, region).axis
  claim region.bounds().across(axis).length() > 1

  prove every a in region.patches {
    every b in region.patches { a.area == b.area or plan.areas[a.area].flight() is none }
  } by {
    flights_are_apart(plan, region, a, b, barriers)
  }

  prove every a in region.patches {
    every b in region.patches {
      if a.rect.across(axis) == b.rect.across(axis) and a.rect.across(axis).length() == 1 {
        needed_for(plan, a).across(axis).to - needed_for(plan, b).across(axis).from
          <= least_width(plan)
      }
    }
  } by {
    if plan.areas[a.area].kind is :stairs(flight) {
      stairs.end_treads_are_deep(plan.areas[a.area], flight)
    }
  }
}
