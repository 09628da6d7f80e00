part of pieces

proof fn one_layer_is_one_piece(pieces: [Region], point: Point) {
  claim layers_in(pieces, point) >= 0
  claim if layers_in(pieces, point) <= 1 {
    pieces.count(piece => covers(piece, point)) == layers_in(pieces, point)
  }

  if pieces.size > 0 { one_layer_is_one_piece(pieces[1..], point) }
}

proof fn steps_are_apart(plan: Plan, region: Region, area: Area, barriers: [Line]) {
  require is_one_part(plan, region, barriers) and is_fenced(area, barriers)
  claim keeps_to_one_step(area, region)

  :stairs(flight) = area.kind else return
  prove every step in 0..flight.steps {
    every a in region.patches {
      every b in region.patches {
        if stairs.tread(area, flight, step).overlaps(a.rect) {
          stairs.tread(area, flight, step).holds(b.rect)
        }
      }
    }
  } by {
    stays_in_its_pen(region.patches, stairs.tread(area, flight, step), barriers)
  }
}

proof fn risers_are_kept(plan: Plan, region: Region, index: Size, barriers: [Line]) {
  require is_one_part(plan, region, barriers)
    and index < plan.areas.size
    and is_fenced(plan.areas[index], barriers)
  claim misses_no_riser(plan, plan.areas[index], region)
}
