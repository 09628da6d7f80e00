import ./carpet { carpet_of }
import ./patches { regions_of }
import ./sketches { Sketch, pin, plan_of, rect, room, staircase }

fn outlines(plan: Plan) -> List<Rect> { divide(plan).map(piece => piece.bounds()) }

test "a room that fits the roll with its trim is one piece" {
  expect outlines(plan_of([room(0, 0, 138, 400)])) == [rect(0, 0, 138, 400)]
  expect outlines(plan_of([])).is_empty()
}

test "a room that's wider than the roll gets seams that run with the pile" {
  var plan = plan_of([room(0, 0, 277, 200)])
  expect outlines(plan) == [rect(0, 0, 138, 200), rect(138, 0, 138, 200), rect(276, 0, 1, 200)]
  plan.set_pile(:west)
  expect outlines(plan) == [rect(0, 0, 277, 138), rect(0, 138, 277, 62)]
}

test "rooms that touch share a piece, and rooms with a wall between don't" {
  expect outlines(plan_of([room(0, 0, 60, 60), room(60, 30, 60, 60), room(126, 0, 60, 60)]))
    == [rect(0, 0, 120, 90), rect(126, 0, 60, 60)]
}

test "a cross seam divides only the strip that it's in" {
  pins = [pin(:vertical, 130, 10), pin(:horizontal, 150, 80)]
  expect outlines(plan_of([room(0, 0, 170, 200)], pins: pins))
    == [rect(0, 0, 130, 200), rect(130, 0, 40, 80), rect(130, 80, 40, 120)]
}

test "one seam doesn't divide a ring, but two do" {
  ring: List<Area> = [
    room(0, 0, 90, 30), room(0, 30, 30, 30), room(60, 30, 30, 30), room(0, 60, 90, 30),
  ]
  expect divide(plan_of(ring, pins: [pin(:vertical, 45, 9)])).size == 1
  expect divide(plan_of(ring, pins: [pin(:vertical, 45, 9), pin(:vertical, 45, 70)])).size == 2
}

test "each step is a piece, apart from its landing" {
  plan = plan_of([room(0, 0, 36, 40), room(0, 40, 36, 20, kind: staircase(2, :south))])
  expect divide(plan).map(piece => carpet_of(plan, piece).bounds)
    == [rect(-3, -3, 42, 46), rect(-3, 29, 42, 32), rect(-3, 47, 42, 24)]
}

test "a riser that hangs over the roll's edge takes some tread with it" {
  plan = plan_of([room(0, 0, 125, 36, kind: staircase(1, :east))])
  expect outlines(plan) == [rect(0, 0, 124, 36), rect(124, 0, 1, 36)]
}

test "the pieces add up to the floor, and each fits the roll" (sketch: Sketch) {
  plan = sketch.plan()
  pieces = divide(plan)
  expect pieces.sum(piece => piece.patches.sum(patch => patch.rect.area()))
    == plan.areas.sum(area => area.rect.area())
  for piece in pieces {
    expect carpet_of(plan, piece).bounds.across(plan.pile.axis).length() <= plan.roll_width
    expect piece.patches.all(patch => plan.areas[patch.area].rect.holds(patch.rect))
    expect regions_of(piece.patches, []).size == 1
  }
}
