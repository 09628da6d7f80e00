import ./sketches { Sketch, pin, plan_of, room, rough_plan }

test "a room takes its length along the pile, and the trim at each end" {
  var plan = plan_of([room(0, 0, 100, 130)])
  expect cut_up(plan).roll.length == 136
  plan.pile = :east
  expect cut_up(plan).roll.length == 106
  expect cut_up(plan_of([])).roll.length == 0
}

test "a fill strip that's made of three short pieces takes less of the roll" {
  wide_room = room(0, 0, 180, 240)
  pins = [pin(:vertical, 138, 0), pin(:horizontal, 150, 80), pin(:horizontal, 150, 160)]
  expect cut_up(plan_of([wide_room])).roll.length == 246 + 246
  expect cut_up(plan_of([wide_room], pins: pins)).roll.length == 246 + 86
}

test "the roll holds at least the floor, and never more than a length for each piece" (
  sketch: Sketch,
) {
  plan = sketch.plan()
  roll = cut_up(plan).roll
  expect roll.rect().area() >= plan.areas.sum(area => area.rect.area())
  expect roll.length <= roll.shapes.sum(shape => shape.bounds.width())
}

test "opposite piles take the same length" (sketch: Sketch, seed: u32) {
  for plan in [sketch.plan(), rough_plan(seed)] {
    var opposite = copy plan
    opposite.pile = plan.pile.opposite()
    expect cut_up(opposite).roll.length == cut_up(plan).roll.length
  }
}
