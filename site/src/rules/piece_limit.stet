// The limit on how many pieces a plan can have.
import ./expanses { barriers_in, expanses }
import ./forced_seams { fit_to_roll }
import ./placing { roll_edges }
import ./plan { Plan }

// The page takes no plan with more, since it would be too slow to open.
pub const max_pieces = 2000

// Whether any pile would make more than `most` pieces. This stops counting as soon as it knows.
pub fn has_too_many_pieces(plan: Plan, most: Int = max_pieces) -> Bool {
  (whole, barriers) = (expanses(plan), barriers_in(plan))

  // Opposite piles make the same pieces. If the plan can't take this turn, it can't take any.
  for pile in [plan.pile, plan.pile.turned_right()] {
    var turned = copy plan, count = 0
    turned.set_pile(pile) catch _ { continue }
    edges = roll_edges(turned, whole, barriers)
    for at, expanse in whole {
      count += fit_to_roll(turned, expanse, edges[at], barriers).size
      if count > most { return true }
    }
  }

  false
}
