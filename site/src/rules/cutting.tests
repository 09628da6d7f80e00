import ./sketches {
  Sketch, half_drop, patterned, pin, plan_of, rect, room, rough_plan, staircase, straight, turned,
  with_any_pattern, with_any_piles,
}

test "a room takes its length along the pile, and the trim at each end" {
  var plan = plan_of([room(0, 0, 100, 130)])
  expect cut_up(plan).roll.length == 136
  plan.set_pile(:east)
  expect cut_up(plan).roll.length == 106
  expect cut_up(plan_of([])).roll.length == 0
}

test "a fill strip that's made of three short pieces takes less of the roll" {
  wide_room = room(0, 0, 180, 240)
  pins = [pin(:vertical, 138, 0), pin(:horizontal, 150, 80), pin(:horizontal, 150, 160)]
  expect cut_up(plan_of([wide_room])).roll.length == 246 + 246
  expect cut_up(plan_of([wide_room], pins: pins)).roll.length == 246 + 86
}

test "the roll holds at least the floor, and never more than a length for each piece" (
  sketch: Sketch,
) {
  plan = sketch.plan()
  roll = cut_up(plan).roll
  expect roll.rect().area() >= plan.areas.sum(area => area.rect.area())
  expect roll.length <= roll.shapes.sum(shape => shape.bounds.width())
}

test "opposite piles take the same length" (sketch: Sketch, seed: u32) {
  plain = [sketch.plan(), rough_plan(seed)]
  for plan in plain + plain.map(it => with_any_pattern(it, seed)) {
    var opposite = copy plan
    opposite.set_pile(plan.pile.opposite())
    expect cut_up(opposite).roll.length == cut_up(plan).roll.length
  }
}

fn cuts(plan: Plan) -> List<Rect> { cut_up(plan).roll.shapes.map(shape => shape.bounds) }

test "a fill strip starts whole repeats after the piece that it meets" {
  plan = plan_of([room(0, 0, 180, 240)])
  [wide, narrow] = cuts(patterned(plan)) else panic("there are two pieces")
  expect (wide.left, narrow.left, narrow.right) == (0, 288, 534) and narrow.top is 30 | 66
  expect cuts(patterned(plan, pattern: half_drop(48, 36)))[1] == rect(264, 66, 246, 48)
  expect cut_up(patterned(plan, pattern: straight(48, 0))).roll.length == 534
  expect cut_up(patterned(plan, pattern: straight(0, 36))).roll.length == 492
}

test "a metric room matches with its pile to the east" {
  var plan = Plan(:metric)
  plan.set_pile(:east)
  plan.add_area(room(0, 0, 600, 450))
  expect cut_up(patterned(plan, pattern: straight(64, 50))).roll.length == 1250
}

test "the short pieces of a patterned strip can still lie side by side" {
  pins = [pin(:vertical, 138, 0), pin(:horizontal, 150, 80), pin(:horizontal, 150, 160)]
  plan = patterned(plan_of([room(0, 0, 180, 240)], pins: pins), pattern: straight(20, 6))
  expect cuts(plan)[1..].map(cut => (cut.left, cut.right)) == [(260, 346), (260, 346), (260, 346)]
}

test "pinning a pattern's dashed seams, in either order, changes neither the pieces nor the order" {
  wide_room = [room(0, 0, 300, 180)]
  (west, east) = (pin(:vertical, 138, 9), pin(:vertical, 246, 9))
  unpinned = cut_up(patterned(plan_of(wide_room)))
  expect unpinned.roll.length == 570
  for pins in [[west].list(), [east], [west, east], [east, west]] {
    expect cut_up(patterned(plan_of(wide_room, pins: pins))) == unpinned
  }
}

test "a closet that has to match its room can still come from its leftover" {
  floor = [room(0, 0, 84, 144), room(90, 0, 36, 60), room(84, 12, 6, 30, kind: :doorway)]
  plan = patterned(plan_of(floor, pins: [pin(:vertical, 87, 20)]), pattern: straight(12, 12))
  expect cut_up(plan).roll.length == 150
}

test "the noses of a flight are whole repeats apart, the top one included" {
  plan = plan_of([room(0, 0, 36, 120, kind: staircase(12, :south))])
  cutting = cut_up(patterned(plan, pattern: straight(18, 18)))
  expect cut_up(plan).roll.length == 104 and 204 <= cutting.roll.length <= 212
  treads = cutting.pieces.map(piece => piece.on_roll(piece.region.bounds()))
  expect treads.size == 12 and Set.of(treads.map(it => (it.right % 18, it.top % 18))).size == 1
}

// Straight under the room, the first step would leave the rest only one row of the roll.
test "a flight's pattern is placed so that its steps lie two abreast" {
  floor = [room(0, 0, 60, 102), room(0, 400, 40, 120, kind: staircase(12, :south))]
  expect cut_up(patterned(plan_of(floor), pattern: straight(24, 36))).roll.length == 212
}

fn piles(plan: Plan) -> List<Direction> { cut_up(plan).pieces.map(piece => piece.pile) }

test "strips that run different ways on the floor can lie side by side on the roll" {
  var plan = plan_of([room(0, 0, 132, 180), turned(room(200, 0, 180, 132), :south)])
  plan.set_pile(:east)
  expect piles(plan) == [:east, :east, :south, :south] and cut_up(plan).roll.length == 3 * 138
}

test "a doorway runs as the room that it leads from, or with none, as the plan" {
  doors = [66, 60, 200].map(left => room(left, 0, 6, 30, kind: :doorway))
  flight = turned(room(206, 0, 10, 30, kind: staircase(1, :west)), :west)
  areas = doors + [turned(room(0, 0, 60, 60), :east), flight]
  expect piles(plan_of(areas, pins: [pin(:vertical, 66, 9)])) == [:east, :east, :south, :west]
}

test "floor is divided for its own pile just as it would be if the whole plan ran that way" (
  sketch: Sketch,
  seed: u32,
) {
  set_time_limit(120s)
  for start in [sketch.plan(), rough_plan(seed)].map(it => with_any_pattern(it, seed)) {
    pieces = cut_up(with_any_piles(start, seed)).pieces
    for pile in Direction.all {
      var whole = copy start
      whole.set_pile(pile)
      floors = divide(whole).map(region => region.patches.map(patch => patch.rect))
      for piece in pieces.filter(piece => piece.pile == pile) {
        expect floors.has(piece.region.patches.map(patch => patch.rect))
      }
    }
  }
}

// Each closet fits beside a room on the roll, and the steps go three abreast.
fn hotel(first_steps: Int, are_rooms_first: Bool) -> Plan {
  var floor = List
    .filled_by(41, at => [room(110 * at, 0, 96, 144), room(110 * at, 150, 36, 120)])
    .flat_map(pair => pair.list())
  if are_rooms_first { floor.sort_by(area => area.rect.top) }
  flights = List.filled_by(12, at => {
    room(110 * at, 300, 36, 140, kind: staircase(if at == 0 { first_steps } else { 14 }, :south))
  })

  plan_of(floor + flights)
}

test "one more step adds little to a hotel's order, whichever areas were drawn first" {
  are_rooms_first = each(false, true)
  expect cut_up(hotel(14, are_rooms_first)).roll.length <= 600 * 12 + 6
  expect cut_up(hotel(15, are_rooms_first)).roll.length <= 605 * 12
}

// A flight's steps are 25" long and start 36" apart, so one flight after another would take 360'.
test "the steps of many patterned flights are cut from between each other" {
  flights = List.filled_by(24, at => room(60 * at, 0, 30, 220, kind: staircase(20, :south)))
  expect cut_up(patterned(plan_of(flights), pattern: straight(12, 0))).roll.length <= 270 * 12
}

test "a room's fill strip lies beside the long leg of an L-shaped hall, with a pattern or without" {
  door = room(84, 36, 6, 30, kind: :doorway)
  floor = [room(0, 0, 36, 228), room(36, 0, 48, 66), room(90, 36, 204, 192), door]
  var plan = plan_of(floor, pins: [pin(:vertical, 87, 51)])
  plan.set_pattern(each(straight(0, 0), half_drop(24, 36)))
  plan.matches_under_doors = each(true, false)
  expect cut_up(plan).pieces.size == 3 and cut_up(plan).roll.length <= 40 * 12 + 6
}
