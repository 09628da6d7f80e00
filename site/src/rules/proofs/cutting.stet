part of cutting

// How far along the roll, and how far across it, a piece has this point of the floor.
spec fn along_roll(piece: Piece, point: Point) -> Int {
  piece.shift.x + match piece.pile {
    :east => point.x
    :south => point.y
    :west => -point.x
    :north => -point.y
  }
}

spec fn across_roll(piece: Piece, point: Point) -> Int {
  piece.shift.y + match piece.pile {
    :east => point.y
    :south => -point.x
    :west => -point.y
    :north => point.x
  }
}

spec fn has_origin_like(plan: Plan, piece: Piece, like: Point) -> Bool {
  opaque

  origin = origin_of(plan, piece.region)
  is_whole_repeats(
    plan.pattern,
    along_roll(piece, origin) - like.x,
    across_roll(piece, origin) - like.y,
  )
}

spec fn have_like_origins(plan: Plan, a: Piece, b: Piece) -> Bool {
  (near, far) = (origin_of(plan, a.region), origin_of(plan, b.region))
  is_whole_repeats(
    plan.pattern,
    along_roll(a, near) - along_roll(b, far),
    across_roll(a, near) - across_roll(b, far),
  )
}

spec fn are_matched(plan: Plan, a: Piece, b: Piece) -> Bool {
  have_like_noses(plan, a, b)
    and (if meet_at_a_seam(plan, a.region, b.region) { a.pile == b.pile })
    and if meet_at_a_match(plan, a.region, b.region) { continues_the_pattern(plan, a, b) }
}

proof fn ties_are_kept(plan: Plan, a: Piece, near: Point, b: Piece, far: Point) {
  require is_one_part(plan, a.region, barriers_in(plan))
    and is_one_part(plan, b.region, barriers_in(plan))
  require a.pile == pile_of(plan, a.region) and b.pile == pile_of(plan, b.region)
  require has_origin_like(plan, a, near) and has_origin_like(plan, b, far)
  require if are_tied(plan, a.region, b.region) and are_tied(plan, b.region, a.region) {
    plan.pattern.is_plain() or near == far
  }

  claim are_matched(plan, a, b)

  (one, other) = (origin_of(plan, a.region), origin_of(plan, b.region))
  if near == far {
    likeness_carries(
      plan.pattern,
      along_roll(a, one) - near.x,
      across_roll(a, one) - near.y,
      along_roll(b, other) - near.x,
      across_roll(b, other) - near.y,
    )
  }

  seam_keeps_the_pile(plan, a.region, b.region)
  if meet_at_a_match(plan, a.region, b.region) { seam_ties(plan, a.region, b.region) }
  noses_are_origins(plan, a, b)
}

proof fn noses_are_origins(plan: Plan, a: Piece, b: Piece) {
  require is_one_part(plan, a.region, barriers_in(plan))
    and is_one_part(plan, b.region, barriers_in(plan))
  require a.pile == pile_of(plan, a.region) and b.pile == pile_of(plan, b.region)
  require if are_tied(plan, a.region, b.region) and are_tied(plan, b.region, a.region) {
    have_like_origins(plan, a, b)
  }

  claim have_like_noses(plan, a, b)

  has_one_origin(plan, a.region)
  has_one_origin(plan, b.region)
  has_one_pile(plan, a.region)
  has_one_pile(plan, b.region)
  prove every one in a.region.patches {
    every other in b.region.patches {
      if one.area == other.area
          and nose_along(plan, one) is some(near)
          and nose_along(plan, other) is some(far) {
        is_whole_repeats(
          plan.pattern,
          a.on_roll(near).left - b.on_roll(far).left,
          a.on_roll(near).top - b.on_roll(far).top,
        )
      }
    }
  } by {
    flight_ties(plan, a.region, one, b.region, other)
    nose_is_origin(plan, one)
    nose_is_origin(plan, other)
    if nose_along(plan, one) is some(upper) and nose_along(plan, other) is some(lower) {
      corners_keep_their_distance(a, upper, b, lower)
    }
  }
}

proof fn nose_is_origin(plan: Plan, patch: Patch) {
  require patch.area < plan.areas.size and plan.areas[patch.area].rect.holds(patch.rect)
  claim if nose_along(plan, patch) is some(nose) {
    origin_in(plan, patch) == Point { x: nose.left, y: nose.top }
  }
}

proof fn corners_keep_their_distance(a: Piece, near: Rect, b: Piece, far: Rect) {
  require a.pile == b.pile
  require near.right - near.left == far.right - far.left
    and near.bottom - near.top == far.bottom - far.top

  spec one = Point { x: near.left, y: near.top }
  spec other = Point { x: far.left, y: far.top }
  claim a.on_roll(near).left - b.on_roll(far).left == along_roll(a, one) - along_roll(b, other)
  claim a.on_roll(near).top - b.on_roll(far).top == across_roll(a, one) - across_roll(b, other)
}
