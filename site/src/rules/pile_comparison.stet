// What the job would take with the plan's pile running each of the other ways.
import ./cutting { cut_up }
import ./geometry { Direction }
import ./plan { Plan }

// It leaves out any pile that's sure to take the plan's present length.
pub type PileComparison { lengths: Map<Direction, Int?> }

// Opposite piles take the same length, so there's only one figure to work out, unless some area
// stays as it is while the rest turn round.
pub fn PileComparison.of(plan: Plan) -> PileComparison {
  if plan.areas.any(area => area.pile is not none) {
    others = Direction.all.filter(pile => pile != plan.pile)
    return PileComparison { lengths: Map.of(others, pile => (pile, length_if_turned(plan, pile))) }
  }

  across: Direction = if plan.pile.axis == :vertical { :east } else { :south }
  length = length_if_turned(plan, across)
  PileComparison { lengths: Map.of([across, across.opposite()], pile => (pile, length)) }
}

// `present` is what the plan takes as it is. The answer is none if the plan can't take this pile.
pub fn PileComparison.length_with(self, pile: Direction, present: Int) -> Int? {
  @lengths.get(pile) else some(present)
}

fn length_if_turned(plan: Plan, pile: Direction) -> Int? {
  var turned = copy plan
  turned.set_pile(pile) catch _ { return none }
  cut_up(turned).roll.length
}
