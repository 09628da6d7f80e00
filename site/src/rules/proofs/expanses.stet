part of expanses

pub proof fn flights_are_apart(plan: Plan, region: Region, a: Patch, b: Patch, barriers: [Line]) {
  require is_one_part(plan, region, barriers) and region.patches.has(a) and region.patches.has(b)
  require every area in plan.areas { is_fenced(area, barriers) }
  claim a.area == b.area or plan.areas[a.area].flight() is none

  area = plan.areas[a.area]
  :stairs(flight) = area.kind else return
  stairs.treads_fill_the_flight(area, flight, 0)
  stays_in_its_pen(region.patches, area.rect, barriers)
}
