// Divides the floor into the pieces that are cut from the roll. It's sorted into expanses, each
// group's pattern is placed, and then seams are forced on any expanse that needs them.
import ./carpet { Coordinate, can_be_cut, can_be_cut_at, needed_for }
import ./expanses { barriers_in, expanses, is_one_part }
import ./forced_seams { fit_to_roll }
import ./geometry { Line, Point, Rect }
import ./parts { Area }
import ./patches { Region, covers, layers_in, stays_in_its_pen }
import ./placing { is_in_whole_group, roll_edges }
import ./plan { Plan }
import ./stairs { floor_and_risers, is_fenced }

part proofs/pieces

// If any of the region is on a tread, all of it is on that tread.
pub spec fn keeps_to_one_step(area: Area, region: Region) -> Bool {
  :stairs(flight) = area.kind else return true
  every step in 0..flight.steps {
    every a in region.patches {
      every b in region.patches {
        if stairs.tread(area, flight, step).overlaps(a.rect) {
          stairs.tread(area, flight, step).holds(b.rect)
        }
      }
    }
  }
}

// However the region is made up of patches, each square of this area that it covers has its risers.
pub spec fn misses_no_riser(plan: Plan, area: Area, region: Region) -> Bool {
  every square: Rect {
    every patch in region.patches {
      if square.left < square.right
          and square.top < square.bottom
          and area.rect.holds(square)
          and patch.rect.holds(square) {
        needed_for(plan, patch).holds(floor_and_risers(area, square).grown(plan.trim))
      }
    }
  }
}

pub fn divide(plan: Plan) -> List<Region> {
  claim never panics
  claim barriers_in(plan) returns _  // The proof that the pattern matches has to name these.

  // Every patch of floor belongs to exactly one piece, and no piece covers anything else.
  claim every point: Point {
    result.count(piece => covers(piece, point)) == Int(plan.has_floor(point))
  }

  claim every piece in result { can_be_cut(plan, piece) }

  claim every piece in result { is_one_part(plan, piece, barriers_in(plan)) }
  claim every piece in result {
    every area in plan.areas {
      keeps_to_one_step(area, piece) and misses_no_riser(plan, area, piece)
    }
  }

  // A seam is only forced on an expanse that can't be cut as it is.
  claim every expanse in expanses(plan) {
    if every edge: Coordinate { can_be_cut_at(plan, expanse, edge) } { result.has(expanse) }
  }

  claim every at, expanse in expanses(plan) {
    if is_in_whole_group(plan, expanses(plan), at) { result.has(expanse) }
  }

  (whole, barriers) = (expanses(plan), barriers_in(plan))
  pieces = fit_each(plan, whole, roll_edges(plan, whole, barriers), barriers)
  prove every piece in pieces {
    every index, area in plan.areas {
      keeps_to_one_step(area, piece) and misses_no_riser(plan, area, piece)
    }
  } by {
    steps_are_apart(plan, piece, area, barriers_in(plan))
    risers_are_kept(plan, piece, index, barriers_in(plan))
  }

  prove every point: Point {
    pieces.count(piece => covers(piece, point)) == Int(plan.has_floor(point))
  } by {
    one_layer_is_one_piece(pieces, point)
  }

  pieces
}

fn fit_each(plan: Plan, whole: [Region], edges: [Coordinate], barriers: [Line]) -> List<Region> {
  proved require edges.size == whole.size
    and every expanse in whole { is_one_part(plan, expanse, barriers) }
  proved require every area in plan.areas { is_fenced(area, barriers) }
  claim every point: Point { layers_in(result, point) == layers_in(whole, point) }
  claim every piece in result { can_be_cut(plan, piece) }
  claim every piece in result { is_one_part(plan, piece, barriers) }
  claim every at, expanse in whole {
    if can_be_cut_at(plan, expanse, edges[at]) { result.has(expanse) }
  }

  var pieces = List<Region>()
  for done, expanse in whole {
    pieces.append(fit_to_roll(plan, expanse, edges[done], barriers))
  }

  pieces
}
