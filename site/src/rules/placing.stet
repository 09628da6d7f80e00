// Chooses where each group's pattern lies across the floor, which decides its dashed seams. A
// placing is how far the roll's west or north edge is from the group's origin, give or take whole
// repeats.
import ./gaps
import ./geometry { Line, Span }
import ./groups { groups_of, origin_of }
import ./parts { max_coordinate }
import ./patches { Region, are_joined }
import ./pattern { past_repeat }
import ./pieces { carpet_of, fits_at, roll_end }
import ./plan { Plan }

// What one placing would make of some floor. With no dashed seam, `first_seam` is past the paper.
data Tally { pieces: Int = 0, first_seam: Int = max_coordinate }

// Two patches of a region that are open to each other.
data Link { one: Size, other: Size }

// For each sheet, a place across the floor where the roll's west or north edge can lie.
pub fn roll_edges(plan: Plan, sheets: [Region], barriers: [Line]) -> List<Int> {
  if plan.pattern.across == 0 { return List.filled(sheets.size, 0) }

  groups = groups_of(plan, sheets)
  placings = List.filled_by(
    sheets.size,
    group => best_placing(plan, members_of(group, sheets, groups), barriers),
  )
  List.filled_by(sheets.size, at => edge_for(plan, sheets[at], placings[groups[at]]))
}

// Where a seam in this sheet would take all the width that the pattern leaves, from one side or the
// other. The pattern can lie in any way that's best for the rest of the group, or as it does now.
pub fn full_widths(plan: Plan, sheets: [Region], index: Size, barriers: [Line]) -> List<Int> {
  require plan.pattern.across > 0

  (sheet, groups) = (sheets[index], groups_of(plan, sheets))
  group = members_of(groups[index], sheets, groups)
  tallies = tallies_for(plan, group.filter(other => other != sheet), barriers)
  fewest = tallies.map(tally => tally.pieces).min()
  edges = List
    .filled_by(tallies.size, placing => placing)
    .filter(placing => tallies[placing].pieces == fewest)
    .map(placing => edge_for(plan, sheet, placing))

  Span { from, to } = carpet_of(plan, sheet).bounds.across(plan.pile.axis)
  earliest = to - plan.roll_width
  [
    some(roll_end(plan, edge_for(plan, sheet, best_placing(plan, group, barriers)), from) - plan.trim),
    edges.map(edge => roll_end(plan, edge, from) - plan.trim).max(),
    edges.map(edge => earliest + past_repeat(edge - earliest, plan.pattern.across) + plan.trim).min(),
  ].filter_map(place => place)
}

fn members_of(group: Size, sheets: [Region], groups: [Size]) -> List<Region> {
  var members = List<Region>()
  for at, sheet in sheets {
    if groups[at] == group { members.push(sheet) }
  }

  members
}

fn edge_for(plan: Plan, region: Region, placing: Int) -> Int {
  origin_of(plan, region).across(plan.pile.axis) + placing
}

// It makes the fewest pieces, and at a tie, its first dashed seam is furthest east or south.
fn best_placing(plan: Plan, group: [Region], barriers: [Line]) -> Int {
  for placing in 0..plan.pattern.across {
    if group.all(sheet => fits_at(plan, sheet, edge_for(plan, sheet, placing))) { return placing }
  }

  tallies = tallies_for(plan, group, barriers)
  List
      .filled_by(tallies.size, placing => placing)
      .min_by(placing => (tallies[placing].pieces, -tallies[placing].first_seam))
    else panic("a repeat across has at least one placing")
}

// There's a tally for each placing. Dividing a large floor for every one would stall the page, so
// this only finds where the roll would run out, and counts the parts between.
fn tallies_for(plan: Plan, sheets: [Region], barriers: [Line]) -> List<Tally> {
  var tallies = List.filled(plan.pattern.across, Tally {})
  for sheet in sheets {
    for region in gaps.parted_at_gaps(sheet, 2 * plan.trim, barriers) {
      (links, spans) =
        (links_in(region, barriers), region.patches.map(patch => patch.rect.across(plan.pile.axis)))
      (floor, carpet) = (
        region.bounds().across(plan.pile.axis),
        carpet_of(plan, region).bounds.across(plan.pile.axis),
      )
      for placing in 0..tallies.size {
        edit tally = tallies[placing]
        for strip in strips_of(plan, floor, carpet, edge_for(plan, region, placing)) {
          tally.pieces += parts_in(strip, spans, links)
          if strip.to < floor.to { tally.first_seam = min(tally.first_seam, strip.to) }
        }
      }
    }
  }

  tallies
}

// The stretches of floor between one dashed seam and the next.
fn strips_of(plan: Plan, floor: Span, carpet: Span, edge: Int) -> List<Span> {
  var strips = List<Span>(), from = floor.from, end = roll_end(plan, edge, carpet.from)
  while end < carpet.to {
    seam = min(end - plan.trim, floor.to - 1)
    strips.push(Span { from, to: seam })
    (from, end) = (seam, roll_end(plan, edge, seam - plan.trim))
  }

  strips + [Span { from, to: floor.to }]
}

fn links_in(region: Region, barriers: [Line]) -> List<Link> {
  var links = List<Link>()
  for other, patch in region.patches {
    for one in 0..other {
      if are_joined(region.patches[one], patch, barriers) { links.push(Link { one, other }) }
    }
  }

  links
}

// How many separate parts a region has in one strip. Two linked patches that both reach the strip
// are open to each other inside it.
fn parts_in(strip: Span, spans: [Span], links: [Link]) -> Size {
  // Each patch points to an earlier one in its part, or else to itself.
  var leaders = List.filled_by(spans.size, at => Size(at))
  for link in links {
    if spans[link.one].overlaps(strip) and spans[link.other].overlaps(strip) {
      (one, other) = (first_of(link.one, leaders), first_of(link.other, leaders))
      leaders[max(one, other)] = min(one, other)
    }
  }

  var count = 0
  for at, span in spans {
    if leaders[at] == at and span.overlaps(strip) { count += 1 }
  }

  count
}

fn first_of(patch: Size, leaders: [Size]) -> Size {
  var at = patch
  while leaders[at] < at { at = leaders[at] }
  at
}
