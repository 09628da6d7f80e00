import ./sketches { plan_of, room, rough_plan, turned, with_any_pattern, with_any_piles }

// These are for north, east, south and west.
fn compared(plan: Plan) -> List<Int?> {
  (comparison, present) = (PileComparison.of(plan), cut_up(plan).roll.length)
  Direction.all.map(pile => comparison.length_with(pile, present))
}

test "a room takes less with its pile along its longer side" {
  expect compared(plan_of([room(0, 0, 180, 120)])) == [some(252), some(186), some(252), some(186)]
}

test "a pile that would clash with a joined room's own has no length" {
  plan = plan_of([turned(room(0, 0, 60, 100), :south), room(60, 0, 60, 100)])
  expect compared(plan) == [none, none, some(106), none]
}

test "each pile's figure is what the plan takes once that pile is chosen" (seed: u32) {
  set_time_limit(120s)
  plain = rough_plan(seed)
  for plan in [plain, with_any_pattern(plain, seed), with_any_piles(plain, seed)] {
    expect compared(plan) == Direction.all.map(pile => {
      var chosen = copy plan
      chosen.set_pile(pile) catch _ { return none }
      some(cut_up(chosen).roll.length)
    })
  }
}
