part of pieces

proof fn one_layer_is_one_piece(pieces: [Region], point: Point) {
  claim layers_in(pieces, point) >= 0
  claim if layers_in(pieces, point) <= 1 {
    pieces.count(piece => covers(piece, point)) == layers_in(pieces, point)
  }

  if pieces.size > 0 { one_layer_is_one_piece(pieces[1..], point) }
}

proof fn steps_are_apart(plan: Plan, region: Region, area: Area, barriers: [Line]) {
  require is_one_part(plan, region, barriers) and is_fenced(area, barriers)
  claim keeps_to_one_step(area, region)

  :stairs(flight) = area.kind else return
  prove every step in 0..flight.steps {
    every a in region.patches {
      every b in region.patches {
        if stairs.tread(area, flight, step).overlaps(a.rect) {
          stairs.tread(area, flight, step).holds(b.rect)
        }
      }
    }
  } by {
    stays_in_its_pen(region.patches, stairs.tread(area, flight, step), barriers)
  }
}

proof fn risers_are_kept(plan: Plan, region: Region, index: Size, barriers: [Line]) {
  require is_one_part(plan, region, barriers)
    and index < plan.areas.size
    and is_fenced(plan.areas[index], barriers)
  claim misses_no_riser(plan, plan.areas[index], region)
}

// Wherever a piece starts, the roll has room for an inch of floor, with one riser and the trim. No
// inch has two.
proof fn is_wider_than_one(plan: Plan, region: Region, barriers: [Line]) {
  require is_one_part(plan, region, barriers)
    and not is_no_wider_than(plan, region, least_width(plan))
  require every area in plan.areas { is_fenced(area, barriers) }

  spec axis = pile_of(plan, region).axis
  claim region.bounds().across(axis).length() > 1

  prove every a in region.patches {
    every b in region.patches { a.area == b.area or plan.areas[a.area].flight() is none }
  } by {
    flights_are_apart(plan, region, a, b, barriers)
  }

  prove every a in region.patches {
    every b in region.patches {
      if a.rect.across(axis) == b.rect.across(axis) and a.rect.across(axis).length() == 1 {
        needed_for(plan, a).across(axis).to - needed_for(plan, b).across(axis).from
          <= least_width(plan)
      }
    }
  } by {
    if plan.areas[a.area].kind is :stairs(flight) {
      stairs.end_treads_are_deep(plan.areas[a.area], flight)
    }
  }
}

pub proof fn flights_are_apart(plan: Plan, region: Region, a: Patch, b: Patch, barriers: [Line]) {
  require is_one_part(plan, region, barriers) and region.patches.has(a) and region.patches.has(b)
  require every area in plan.areas { is_fenced(area, barriers) }
  claim a.area == b.area or plan.areas[a.area].flight() is none

  area = plan.areas[a.area]
  :stairs(flight) = area.kind else return
  stairs.treads_fill_the_flight(area, flight, 0)
  stays_in_its_pen(region.patches, area.rect, barriers)
}
