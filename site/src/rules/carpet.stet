// The carpet that a region of floor needs, and whether that fits across the roll.
import ./gaps { has_room_past_edges }
import ./geometry { Direction, Rect, Span }
import ./parts { max_coordinate, max_riser }
import ./patches { Patch, Region }
import ./pattern { past_repeat }
import ./plan { Plan }
import ./roll { Shape }
import ./stairs { floor_and_risers }

// All of a region's floor is joined, so any patch of it tells which way it runs.
pub fn pile_of(plan: Plan, region: Region) -> Direction {
  region.patches[0].own_pile else plan.pile
}

// The carpet that a patch needs: itself, any riser, and the allowance all round.
pub spec fn needed_for(plan: Plan, patch: Patch) -> Rect {
  area = plan.areas.get(patch.area) else return patch.rect.grown(plan.trim)
  floor_and_risers(area, patch.rect).grown(plan.trim)
}

pub fn carpet_for(plan: Plan, patch: Patch) -> Rect {
  require patch.area < plan.areas.size
  claim result == needed_for(plan, patch) and result.holds(patch.rect.grown(plan.trim))
  claim patch.rect.grown(max_riser + plan.trim).holds(result)

  stairs.with_risers(plan.areas[patch.area], patch.rect).grown(plan.trim)
}

// A piece's carpet, as it lies on the floor.
pub fn carpet_of(plan: Plan, piece: Region) -> Shape {
  require every patch in piece.patches { patch.area < plan.areas.size }

  Shape(piece.patches.map(patch => carpet_for(plan, patch)))
}

pub fn fits_roll(plan: Plan, piece: Region) -> Bool {
  require every patch in piece.patches { patch.area < plan.areas.size }

  // Carpet that takes the roll's whole width still fits.
  claim result == is_no_wider_than(plan, piece, plan.roll_width)

  reach_of(plan, piece).length() <= plan.roll_width
}

pub spec fn can_be_cut(plan: Plan, region: Region) -> Bool {
  (every patch in region.patches { patch.area < plan.areas.size })
    and fits_roll(plan, region)
    and has_room_past_edges(region, 2 * plan.trim)
}

// An x or a y on the floor, or a little way off it.
pub type Coordinate = Int where -2 * max_coordinate <= it <= 2 * max_coordinate

// Where the roll runs out across the floor, for carpet that begins at `from`. The pattern only lets
// the roll's west or north edge lie whole repeats from `edge`.
pub fn roll_end(plan: Plan, edge: Coordinate, from: Coordinate) -> Int {
  claim from + least_width(plan) <= result <= from + plan.roll_width

  from - past_repeat(from - edge, plan.pattern.across) + plan.roll_width
}

// What a piece has of the roll's width, wherever the pattern makes it start.
pub spec fn least_width(plan: Plan) -> Int { plan.roll_width - max(plan.pattern.across - 1, 0) }

pub spec fn is_no_wider_than(plan: Plan, piece: Region, width: Int) -> Bool {
  axis = pile_of(plan, piece).axis
  every a in piece.patches {
    every b in piece.patches {
      needed_for(plan, b).across(axis).to - needed_for(plan, a).across(axis).from <= width
    }
  }
}

// The floor that a piece's carpet reaches over, across the pile.
pub fn reach_of(plan: Plan, piece: Region) -> Span {
  require every patch in piece.patches { patch.area < plan.areas.size }
  claim -max_coordinate - max_riser - plan.trim
    <= result.from
    < result.to
    <= max_coordinate + max_riser + plan.trim

  carpet_of(plan, piece).bounds.across(pile_of(plan, piece).axis)
}

// Whether the piece fits in what the pattern leaves it of the roll's width.
pub fn fits_at(plan: Plan, piece: Region, edge: Coordinate) -> Bool {
  require every patch in piece.patches { patch.area < plan.areas.size }
  claim if result {
    fits_roll(plan, piece)
  } else {
    not is_no_wider_than(plan, piece, least_width(plan))
  }

  carpet = reach_of(plan, piece)
  carpet.to <= roll_end(plan, edge, carpet.from)
}

pub spec fn can_be_cut_at(plan: Plan, region: Region, edge: Coordinate) -> Bool {
  can_be_cut(plan, region) and fits_at(plan, region, edge)
}
