part of gaps

spec fn is_clear(region: Region, near: Patch, far: Patch, axis: Axis, least: Int) -> Bool {
  opaque
  every a: Point {
    every b: Point {
      if near.rect.has(a) and far.rect.has(b) { not is_narrow_gap(region, axis, a, b, least) }
    }
  }
}

spec fn covers_beside(region: Region, line: Line, up_to: Int) -> Bool {
  every point: Point {
    if point.across(line.axis) == line.at and line.span.from <= point.along(line.axis) < up_to {
      covers(region, point)
    }
  }
}

proof fn layers_of_all(regions: [Region], point: Point) {
  claim layers(regions.flat_map(region => region.patches), point) == layers_in(regions, point)
}

proof fn floor_of_all(regions: [Region]) {
  claim floor_of(regions.flat_map(region => region.patches)) == floor_in(regions)
}

proof fn some_region_covers(regions: [Region], point: Point) {
  claim layers_in(regions, point) == 0 or any region in regions { covers(region, point) }
}
