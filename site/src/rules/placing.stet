// Chooses where each group's pattern lies across the floor, which decides its dashed seams.
import ./carpet { Coordinate, can_be_cut_at, fits_at, pile_of, reach_of, roll_end }
import ./gaps
import ./geometry { Line, Span }
import ./groups { groups_of, origin_of }
import ./parts { max_coordinate }
import ./patches { Region }
import ./pattern { Repeat, past_repeat }
import ./plan { Plan }

// How far the roll's west or north edge is from a group's origin, give or take whole repeats.
type Placing = Repeat

// What one placing would make of a region. With no dashed seam, `first_seam` is the paper's edge.
data Forecast { pieces: Int = 0, first_seam: Coordinate = max_coordinate }

// The same for a whole group.
data Tally { placing: Placing, pieces: i128, first_seam: Coordinate }

// Two patches of a region that are open to each other.
data Link { one: Size, other: Size }

spec fn are_in_plan(plan: Plan, regions: [Region]) -> Bool {
  every region in regions {
    every patch in region.patches { patch.area < plan.areas.size }
  }
}

// With their pattern placed in some way, all the expanses in this one's group can be cut whole.
pub spec fn is_in_whole_group(plan: Plan, expanses: [Region], index: Int) -> Bool {
  opaque

  require 0 <= index < expanses.size and are_in_plan(plan, expanses)

  groups = groups_of(plan, expanses)
  groups.size == expanses.size and is_whole(plan, expanses, groups, index)
}

spec fn is_whole(plan: Plan, expanses: [Region], groups: [Size], index: Int) -> Bool {
  require 0 <= index < expanses.size
    and groups.size == expanses.size
    and are_in_plan(plan, expanses)

  any placing: Placing {
    placing < plan.pattern.across and every at, expanse in expanses {
      if groups[at] == groups[index] {
        can_be_cut_at(plan, expanse, edge_for(plan, expanse, placing))
      }
    }
  }
}

// For each expanse, a place across the floor where the roll's west or north edge can lie.
pub fn roll_edges(plan: Plan, expanses: [Region], barriers: [Line]) -> List<Coordinate> {
  proved require are_in_plan(plan, expanses)
  claim result.size == expanses.size
  claim every at, expanse in expanses {
    if is_in_whole_group(plan, expanses, at) { can_be_cut_at(plan, expanse, result[at]) }
  }

  if plan.pattern.across == 0 { return List.filled(expanses.size, Coordinate(0)) }

  groups = groups_of(plan, expanses)
  var placings = Map<Size, Placing>(), edges = List<Coordinate>()
  for index, expanse in expanses {
    invariant edges.size == index
    invariant every group, placing in placings {
      is_whole_if_any_is(plan, expanses, groups, group, placing)
    }

    invariant every at in 0..index {
      if is_whole(plan, expanses, groups, at) { can_be_cut_at(plan, expanses[at], edges[at]) }
    }

    placing =
      placings.get(groups[index]) else placing_for(plan, expanses, groups, groups[index], barriers)
    placings[groups[index]] = placing
    edges.push(edge_for(plan, expanse, placing))
  }

  edges
}

spec fn is_whole_if_any_is(
  plan: Plan,
  expanses: [Region],
  groups: [Size],
  group: Size,
  placing: Placing,
) -> Bool {
  require groups.size == expanses.size and are_in_plan(plan, expanses)

  every at, expanse in expanses {
    if groups[at] == group and is_whole(plan, expanses, groups, at) {
      can_be_cut_at(plan, expanse, edge_for(plan, expanse, placing))
    }
  }
}

// It makes the fewest pieces, and at a tie, its first dashed seam is furthest east or south.
fn placing_for(
  plan: Plan,
  expanses: [Region],
  groups: [Size],
  group: Size,
  barriers: [Line],
) -> Placing {
  proved require are_in_plan(plan, expanses)
    and groups.size == expanses.size
    and plan.pattern.across > 0
  claim is_whole_if_any_is(plan, expanses, groups, group, result)

  members = members_of(group, expanses, groups)
  for placing in 0..plan.pattern.across {
    if members.all(expanse => fits_at(plan, expanse, edge_for(plan, expanse, placing))) {
      return placing
    }
  }

  tallies = tallies_for(plan, members, barriers)
  best = tallies.min_by(tally => (tally.pieces, -tally.first_seam))
  best?.placing else panic("a repeat across has at least one placing")
}

// Where a seam in this expanse would take all the width that the pattern leaves, from one side or
// the other. The pattern can lie as it does now, or in any way that's best for the rest of the
// group.
pub fn full_widths(plan: Plan, expanses: [Region], index: Size, barriers: [Line]) -> List<Int> {
  proved require are_in_plan(plan, expanses) and plan.pattern.across > 0

  (expanse, groups) = (expanses[index], groups_of(plan, expanses))
  rest = members_of(groups[index], expanses, groups).filter(other => other != expanse)
  tallies = tallies_for(plan, rest, barriers)
  fewest = tallies.map(tally => tally.pieces).min()
  edges = tallies.filter(it => it.pieces == fewest).map(it => edge_for(plan, expanse, it.placing))
  present = edge_for(plan, expanse, placing_for(plan, expanses, groups, groups[index], barriers))

  Span { from, to } = reach_of(plan, expanse)
  earliest = to - plan.roll_width
  ends = edges.map(edge => roll_end(plan, edge, from))
  starts = edges.map(edge => earliest + past_repeat(edge - earliest, plan.pattern.across))
  [
    roll_end(plan, present, from) - plan.trim,
    (ends.max() else panic("some placing is best")) - plan.trim,
    (starts.min() else panic("some placing is best")) + plan.trim,
  ]
}

fn members_of(group: Size, expanses: [Region], groups: [Size]) -> List<Region> {
  require groups.size == expanses.size
  claim every at, expanse in expanses {
    if groups[at] == group { result.has(expanse) }
  }

  claim every member in result {
    any at, expanse in expanses { groups[at] == group and member == expanse }
  }

  var members = List<Region>()
  for at, expanse in expanses {
    if groups[at] == group { members.push(expanse) }
  }

  members
}

fn edge_for(plan: Plan, region: Region, placing: Placing) -> Coordinate {
  require region.patches[0].area < plan.areas.size

  origin_of(plan, region).across(pile_of(plan, region).axis) + placing
}

// There's a tally for each placing. Dividing a large floor for every one would stall the page, so
// this only finds where the roll would run out, and counts the parts between.
fn tallies_for(plan: Plan, expanses: [Region], barriers: [Line]) -> List<Tally> {
  proved require are_in_plan(plan, expanses)
  claim result.size == plan.pattern.across

  var forecasts = List<List<Forecast>>()
  for expanse in expanses {
    invariant every found in forecasts { found.size == plan.pattern.across }

    for region in gaps.parted_at_gaps(expanse, 2 * plan.trim, barriers) {
      forecasts.push(forecasts_for(plan, region, barriers))
    }
  }

  var tallies = List<Tally>()
  for placing in 0..plan.pattern.across {
    found = forecasts.map(by_placing => by_placing[placing])
    first_seam = found.map(it => it.first_seam).min() else max_coordinate
    tallies.push(Tally { placing, pieces: found.sum(it => i128(it.pieces)), first_seam })
  }

  tallies
}

fn forecasts_for(plan: Plan, region: Region, barriers: [Line]) -> List<Forecast> {
  proved require every patch in region.patches { patch.area < plan.areas.size }
  claim result.size == plan.pattern.across

  axis = pile_of(plan, region).axis
  spans = region.patches.map(patch => patch.rect.across(axis))
  (floor, carpet) = (region.bounds().across(axis), reach_of(plan, region))
  links = links_in(region, barriers)
  var forecasts = List<Forecast>()
  for placing in 0..plan.pattern.across {
    edge = edge_for(plan, region, placing)
    var forecast = Forecast {}, from = floor.from, end = roll_end(plan, edge, carpet.from)
    while end < carpet.to {
      invariant 0 <= forecast.pieces <= (end - carpet.from) * Size.max_items()
      decreases carpet.to - end

      seam = min(end - plan.trim, floor.to - 1)
      forecast.pieces += parts_in(Span { from, to: seam }, spans, links)
      forecast.first_seam = min(forecast.first_seam, seam)
      (from, end) = (seam, roll_end(plan, edge, end - 2 * plan.trim))
    }

    forecast.pieces += parts_in(Span { from, to: floor.to }, spans, links)
    forecasts.push(forecast)
  }

  forecasts
}

fn links_in(region: Region, barriers: [Line]) -> List<Link> {
  claim every link in result { link.one < link.other < region.patches.size }

  var links = List<Link>()
  for other, patch in region.patches {
    for one in 0..other {
      if region.patches[one].is_open_to(patch, barriers) { links.push(Link { one, other }) }
    }
  }

  links
}

// How many separate parts a region has between two dashed seams. Two linked patches that both reach
// that strip are open to each other inside it.
fn parts_in(strip: Span, spans: [Span], links: [Link]) -> Size {
  proved require every link in links { link.one < link.other < spans.size }
  claim result <= spans.size

  // Each patch points to an earlier one in its part, or else to itself.
  var leaders = List.filled_by(spans.size, at => Size(at))
  for link in links {
    if spans[link.one].overlaps(strip) and spans[link.other].overlaps(strip) {
      (one, other) = (first_of(link.one, leaders), first_of(link.other, leaders))
      leaders[max(one, other)] = min(one, other)
    }
  }

  var count = 0
  for at, span in spans {
    if leaders[at] == at and span.overlaps(strip) { count += 1 }
  }

  count
}

fn first_of(patch: Size, leaders: [Size]) -> Size {
  require patch < leaders.size
  claim result <= patch

  var at = patch
  while leaders[at] < at { at = leaders[at] }
  at
}
