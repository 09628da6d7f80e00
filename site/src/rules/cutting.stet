// Ties each piece of floor to its place on the roll. The planner's main rules are claimed here.
import ./carpet { Coordinate, can_be_cut_at, carpet_of, fits_roll, needed_for, pile_of }
import ./expanses { barriers_in, expanses, is_one_part }
import ./gaps { has_room_past_edges }
import ./geometry { Direction, Point, Rect, Span, zero }
import ./groups {
  are_tied, flight_ties, groups_of, has_one_origin, has_one_pile, keeps_ties, meet_at_a_match,
  meet_at_a_seam, origin_in, origin_of, seam_keeps_the_pile, seam_ties,
}
import ./nesting { Ties }
import ./patches { Patch, Region, covers }
import ./pattern { is_whole_repeats, likeness_carries }
import ./pieces { divide, keeps_to_one_step, misses_no_riser }
import ./placing { is_in_whole_group }
import ./plan { Plan }
import ./roll { Roll, Shape }
import ./stairs { has_riser_at }

part proofs/cutting

pub data Piece {
  region: Region,
  // The way that the pile points once this piece is laid.
  pile: Direction,
  shift: Point,
}

// Where some of this piece's floor is cut from.
pub fn Piece.on_roll(self, floor: Rect) -> Rect { floor.turned_east(@pile).moved(@shift) }

// The roll's pile points east, so this shows that a piece's `pile` is the one that it really gets.
pub proof fn pile_follows_the_roll(piece: Piece, floor: Rect, step: u8) {
  claim piece.on_roll(floor.stretched(piece.pile, step))
    == piece.on_roll(floor).stretched(:east, step)
}

// With the pile pointing east, the piece's right-hand side is to the south. A mirror image would
// only fit its room face down.
pub proof fn is_cut_face_up(piece: Piece, floor: Rect, step: u8) {
  spec right_hand = Direction.all[(Int(piece.pile) + 1) % 4]
  claim piece.on_roll(floor.stretched(right_hand, step))
    == piece.on_roll(floor).stretched(:south, step)
  claim piece.on_roll(floor).width() == floor.along(piece.pile.axis).length()
    and piece.on_roll(floor).height() == floor.across(piece.pile.axis).length()
}

// The roll's shapes are in the same order as the pieces.
pub data Cutting { pieces: List<Piece>, roll: Roll }

pub fn cut_up(plan: Plan) -> Cutting {
  // Pieces that meet at a seam always have their pile running the same way.
  claim every a in result.pieces {
    every b in result.pieces {
      if meet_at_a_seam(plan, a.region, b.region) { a.pile == b.pile }
    }
  }

  // Each room, closet and flight gets the pile that was chosen for it, or else the plan's.
  claim every piece in result.pieces { runs_as_chosen(plan, piece) }

  // Unless an area has a pile of its own, every piece runs the plan's way.
  claim if every area in plan.areas { area.pile is none } {
    every piece in result.pieces { piece.pile == plan.pile }
  }

  // Every patch of floor belongs to exactly one piece.
  claim every point: Point {
    result.pieces.count(piece => covers(piece.region, point)) == Int(plan.has_floor(point))
  }

  // Each piece is in one part, which holds together without crossing a seam or a step's edge.
  claim every piece in result.pieces { is_one_part(plan, piece.region, barriers_in(plan)) }

  // Each step is cut by itself, and no riser is left out, however the seams divide a tread.
  claim every piece in result.pieces {
    every area in plan.areas {
      keeps_to_one_step(area, piece.region) and misses_no_riser(plan, area, piece.region)
    }
  }

  // Two edges of one piece that face each other have room between them for the trim of both.
  claim every piece in result.pieces { has_room_past_edges(piece.region, 2 * plan.trim) }

  // Floor that can be cut whole, between the seams that were drawn, gets no seam forced on it.
  // That's wherever the pattern lies, which makes no difference to plain carpet.
  claim every expanse in expanses(plan) {
    if every edge: Coordinate { can_be_cut_at(plan, expanse, edge) } {
      any piece in result.pieces { piece.region == expanse }
    }
  }

  // Nor does any floor in a group that can be cut whole, with its pattern placed in some way.
  claim every at, expanse in expanses(plan) {
    if is_in_whole_group(plan, expanses(plan), at) {
      any piece in result.pieces { piece.region == expanse }
    }
  }

  // The pattern carries on across every seam that has to match.
  claim every a in result.pieces {
    every b in result.pieces {
      if meet_at_a_match(plan, a.region, b.region) { continues_the_pattern(plan, a, b) }
    }
  }

  // Each nose of a flight falls at the same place in the pattern, both along and across.
  claim every a in result.pieces {
    every b in result.pieces { have_like_noses(plan, a, b) }
  }

  // No two pieces overlap on the roll, even with their risers and allowances.
  claim every i, a in result.pieces {
    every j, b in result.pieces { i == j or share_no_carpet(plan, a, b) }
  }

  // The order is never short: each piece, with its risers and its allowance, lies within it.
  claim result.roll.width == plan.roll_width
  claim every piece in result.pieces {
    every patch in piece.region.patches {
      result.roll.rect().holds(piece.on_roll(needed_for(plan, patch)))
        and needed_for(plan, patch).holds(patch.rect.grown(plan.trim))
    }
  }

  // Nothing is ordered past the last piece.
  claim result.roll.length == 0 or any piece in result.pieces {
    any patch in piece.region.patches {
      piece.on_roll(needed_for(plan, patch)).right == result.roll.length
    }
  }

  // The shapes that the roll diagram and the cut list show are just the pieces' carpet.
  claim result.roll.shapes.size == result.pieces.size
  claim every at, piece in result.pieces { is_cut_from(plan, piece, result.roll.shapes[at]) }

  regions = divide(plan)
  groups = groups_of(plan, regions)
  shapes = regions.map(region => shape_for(plan, region))
  lay_out(
    plan,
    regions,
    groups,
    nesting.nest(shapes, plan.roll_width, ties: Ties.of(plan.pattern, groups)),
  )
}

// Each piece takes its pattern from the place that was proposed for one piece of its group.
fn lay_out(plan: Plan, regions: [Region], groups: [Size], proposals: [Point]) -> Cutting {
  require every region in regions { fits_roll(plan, region) }
  require groups.size == regions.size and every group in groups { group < proposals.size }
  proved require barriers_in(plan) returns _
  proved require every region in regions { is_one_part(plan, region, barriers_in(plan)) }
  proved require plan.pattern.is_plain() or keeps_ties(plan, regions, groups, regions.size)
  claim result.roll.width == plan.roll_width and result.roll.shapes.size == regions.size
  claim result.pieces.map(piece => piece.region) == regions
  claim every at, piece in result.pieces {
    piece.pile == pile_of(plan, piece.region) and is_cut_from(plan, piece, result.roll.shapes[at])
  }

  claim every piece in result.pieces { runs_as_chosen(plan, piece) }
  claim if every area in plan.areas { area.pile is none } {
    every piece in result.pieces { piece.pile == plan.pile }
  }

  claim every a in result.pieces {
    every b in result.pieces { are_matched(plan, a, b) }
  }

  var roll = Roll(plan.roll_width), pieces = List<Piece>()
  for index, region in regions {
    invariant roll.width == plan.roll_width and roll.shapes.size == index
    invariant pieces.map(piece => piece.region) == regions[..index]
    invariant every at, piece in pieces {
      piece.pile == pile_of(plan, piece.region) and is_cut_from(plan, piece, roll.shapes[at])
    }

    invariant every at, piece in pieces { has_origin_like(plan, piece, proposals[groups[at]]) }

    origin = roll.lay(
      shape_for(plan, region),
      proposals[index],
      pattern: plan.pattern,
      like: proposals[groups[index]],
    )
    pile = pile_of(plan, region)
    shift = origin.minus(origin_of(plan, region).turned_east(pile))
    pieces.push(Piece { region, pile, shift })
  }

  prove every i, a in pieces {
    every j, b in pieces { are_matched(plan, a, b) }
  } by {
    ties_are_kept(plan, a, proposals[groups[i]], b, proposals[groups[j]])
  }

  prove every piece in pieces { runs_as_chosen(plan, piece) } by {
    has_one_pile(plan, piece.region)
  }

  Cutting { pieces, roll }
}

// A region's carpet, turned to lie as the roll does, and measured from the origin of its pattern.
fn shape_for(plan: Plan, region: Region) -> Shape {
  claim if fits_roll(plan, region) { result.bounds.height() <= plan.roll_width }
  claim result.rects.size == region.patches.size
  claim every at, patch in region.patches {
    result.rects[at]
      == needed_for(plan, patch)
        .moved(zero.minus(origin_of(plan, region)))
        .turned_east(pile_of(plan, region))
  }

  carpet_of(plan, region)
    .moved(zero.minus(origin_of(plan, region)))
    .turned_east(pile_of(plan, region))
}

pub spec fn is_cut_from(plan: Plan, piece: Piece, shape: Shape) -> Bool {
  shape.rects.size == piece.region.patches.size and every at, patch in piece.region.patches {
    shape.rects[at] == piece.on_roll(needed_for(plan, patch))
  }
}

spec fn runs_as_chosen(plan: Plan, piece: Piece) -> Bool {
  opaque

  every patch in piece.region.patches {
    every area in plan.areas {
      if area.kind != :doorway and area.rect.overlaps(patch.rect) {
        piece.pile == (area.pile else plan.pile)
      }
    }
  }
}

// The two pieces lie the same way, so wherever a point of the floor is, they'd cut it from places
// that are this far apart.
spec fn continues_the_pattern(plan: Plan, a: Piece, b: Piece) -> Bool {
  a.pile == b.pile and is_whole_repeats(plan.pattern, a.shift.x - b.shift.x, a.shift.y - b.shift.y)
}

// The whole width of the flight, along the patch's lower edge, if there's a riser there.
spec fn nose_along(plan: Plan, patch: Patch) -> Rect? {
  area = try plan.areas.get(patch.area)
  flight = try area.flight()
  edge = patch.rect.edge(flight.down)
  if not has_riser_at(area.rect, flight, edge) { return none }
  area.rect.with_span(flight.down.axis, Span { from: edge, to: edge })
}

spec fn have_like_noses(plan: Plan, a: Piece, b: Piece) -> Bool {
  opaque

  every one in a.region.patches {
    every other in b.region.patches {
      if one.area == other.area
          and nose_along(plan, one) is some(near)
          and nose_along(plan, other) is some(far) {
        is_whole_repeats(
          plan.pattern,
          a.on_roll(near).left - b.on_roll(far).left,
          a.on_roll(near).top - b.on_roll(far).top,
        )
      }
    }
  }
}

spec fn share_no_carpet(plan: Plan, a: Piece, b: Piece) -> Bool {
  every one in a.region.patches {
    every other in b.region.patches {
      not a.on_roll(needed_for(plan, one)).overlaps(b.on_roll(needed_for(plan, other)))
    }
  }
}
