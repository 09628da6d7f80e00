import ./groups { groups_of }
import ./parts { Area }
import ./seams { find_seams }
import ./sketches {
  Sketch, pin, plan_of, rect, room, rough_plan, staircase, with_any_pattern, with_any_piles,
}

fn outlines(plan: Plan) -> List<Rect> { divide(plan).map(piece => piece.bounds()) }

test "a room that fits the roll with its trim is one piece" {
  expect outlines(plan_of([room(0, 0, 138, 400)])) == [rect(0, 0, 138, 400)]
  expect outlines(plan_of([])).is_empty()
}

test "a room that's wider than the roll gets seams that run with the pile" {
  var plan = plan_of([room(0, 0, 277, 200)])
  expect outlines(plan) == [rect(0, 0, 138, 200), rect(138, 0, 138, 200), rect(276, 0, 1, 200)]
  plan.set_pile(:west)
  expect outlines(plan) == [rect(0, 0, 277, 138), rect(0, 138, 277, 62)]
}

test "rooms that touch share a piece, and rooms with a wall between don't" {
  expect outlines(plan_of([room(0, 0, 60, 60), room(60, 30, 60, 60), room(126, 0, 60, 60)]))
    == [rect(0, 0, 120, 90), rect(126, 0, 60, 60)]
}

test "a cross seam divides only the strip that it's in" {
  pins = [pin(:vertical, 130, 10), pin(:horizontal, 150, 80)]
  expect outlines(plan_of([room(0, 0, 170, 200)], pins: pins))
    == [rect(0, 0, 130, 200), rect(130, 0, 40, 80), rect(130, 80, 40, 120)]
}

test "one seam doesn't divide a ring, but two do" {
  ring: List<Area> = [
    room(0, 0, 90, 30), room(0, 30, 30, 30), room(60, 30, 30, 30), room(0, 60, 90, 30),
  ]
  expect divide(plan_of(ring, pins: [pin(:vertical, 45, 9)])).size == 1
  expect divide(plan_of(ring, pins: [pin(:vertical, 45, 9), pin(:vertical, 45, 70)])).size == 2
}

test "each step is a piece, apart from its landing" {
  plan = plan_of([room(0, 0, 36, 40), room(0, 40, 36, 20, kind: staircase(2, :south))])
  expect divide(plan).map(piece => carpet_of(plan, piece).bounds)
    == [rect(-3, -3, 42, 46), rect(-3, 29, 42, 32), rect(-3, 47, 42, 24)]
}

test "a riser that hangs over the roll's edge takes some tread with it" {
  plan = plan_of([room(0, 0, 125, 36, kind: staircase(1, :east))])
  expect outlines(plan) == [rect(0, 0, 124, 36), rect(124, 0, 1, 36)]
}

test "the pieces add up to the floor, and each fits the roll" (sketch: Sketch) {
  plan = sketch.plan()
  pieces = divide(plan)
  expect pieces.sum(piece => piece.patches.sum(patch => patch.rect.area()))
    == plan.areas.sum(area => area.rect.area())
  for piece in pieces {
    expect carpet_of(plan, piece).bounds.across(plan.pile.axis).length() <= plan.roll_width
    expect piece.patches.all(patch => plan.areas[patch.area].rect.holds(patch.rect))
    expect regions_of(piece.patches, []).size == 1
  }
}

test "a plan has too many pieces just when some pile would make them" (sketch: Sketch, seed: u32) {
  plain = [sketch.plan(), rough_plan(seed)]
  unturned = plain + plain.map(it => with_any_pattern(it, seed))
  for plan in unturned + unturned.map(it => with_any_piles(it, seed)) {
    counts = Direction.all.filter_map(pile => {
      var turned = copy plan
      turned.set_pile(pile) catch _ { return none }
      divide(turned).size
    })

    for most in counts.flat_map(count => [max(count - 1, 0), count]) {
      expect has_too_many_pieces(plan, most: most) == counts.any(count => count > most)
    }
  }
}

// The pieces that these expanses really fall into, with their pattern slid across the floor, and
// how far west or north the roll first runs out.
fn rank_of(plan: Plan, placed: [(Region, Coordinate)], slide: Int) -> (Int, Int) {
  barriers = barriers_in(plan)
  var count = 0, first_seam = max_coordinate
  for (expanse, edge) in placed {
    for part in gaps.parted_at_gaps(expanse, 2 * plan.trim, barriers) {
      pieces = fit_to_roll(plan, part, edge + slide, barriers)
      count += pieces.size
      for seam in find_seams(plan, pieces) {
        if seam.pin is none { first_seam = min(first_seam, seam.line.at) }
      }
    }
  }

  (count, -first_seam)
}

test "no other placing of a group makes fewer pieces, or as few with a later first dashed seam" (
  sketch: Sketch,
  seed: u32,
) {
  set_time_limit(120s)
  for plan in [sketch.plan(), rough_plan(seed)].map(it => with_any_pattern(it, seed)) {
    whole = expanses(plan)
    (groups, edges) = (groups_of(plan, whole), roll_edges(plan, whole, barriers_in(plan)))
    var placed = Map<Size, List<(Region, Coordinate)>>()
    for at, expanse in whole {
      placed.get_or_insert(groups[at], []).push((expanse, edges[at]))
    }

    for _, group in placed {
      chosen = rank_of(plan, group, 0)
      for slide in 1..plan.pattern.across { expect chosen <= rank_of(plan, group, slide) }
    }
  }
}
