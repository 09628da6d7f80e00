import ../rules/parts { max_coordinate }
import ../rules/sketches { Sketch, cell_size, plan_of, rect, room, staircase, turned }

// Its right edge, at 127, is off the grid.
const measured = plan_of([room(0, 0, 127, 120), room(300, 0, 61, 60)])

fn at(x: Int, y: Int) -> Point { Point { x, y } }

test "a new room meets a measured one, or leaves a wall, and otherwise keeps to the grid" {
  expect drawn(measured, at(200, 92), at(125, 1)) == rect(127, 0, 71, 90)
  expect drawn(measured, at(132, 1), at(200, 92)) == rect(133, 0, 65, 90)
}

test "a room that's moved is caught by either edge, and keeps its size" {
  expect moved(measured, 1, at(-169, 20)) == rect(133, 18, 61, 60)
  expect moved(measured, 1, at(-368, 0)) == rect(-67, 0, 61, 60)
}

test "a corner moves two sides, and leaves the others" {
  expect resized(measured, 1, [:west, :south], at(-166, 31)) == rect(133, 0, 228, 90)
}

test "stairs go down the way that they're dragged, with a step every ten inches" {
  var plan = plan_of([])
  draw(edit plan, :stairs, at(96, 0), at(0, 36))
  stamp(edit plan, :stairs, at(300, 300))
  expect plan.areas.map(area => (area.name, area.kind, area.rect)) == [
    ("Stairs 1", staircase(10, :west), rect(0, 0, 96, 36)),
    ("Stairs 2", staircase(12, :south), rect(282, 240, 36, 120)),
  ]
}

fn sized(areas: [Area], side: Direction, length: Int) -> Rect {
  var plan = plan_of(areas)
  set_length(edit plan, 0, side, length)
  plan.areas[0].rect
}

test "a typed size doesn't slide a room along one that it only met at a corner" {
  areas = [room(0, 0, 100, 100), room(100, 100, 50, 50, kind: :closet)]
  expect sized(areas, :east, 101) == rect(-1, 0, 101, 100)
  expect sized(areas, :south, 101) == rect(0, -1, 100, 101)
}

test "a typed size may meet a corner or a doorway, or go further along an open side" {
  den = room(0, 0, 100, 100)
  for other in [
    room(106, 100, 50, 50),
    room(106, 0, 6, 30, kind: :doorway),
    room(50, 100, 90, 50),
  ] {
    expect sized([den, other], :east, 106) == rect(0, 0, 106, 100)
  }
}

test "stairs keep their walls too, and the paper's edge isn't blamed for an area in the way" {
  stairs = room(-max_coordinate, 0, 36, 60, kind: staircase(6, :south))
  areas = [stairs, room(42 - max_coordinate, 0, 100, 100)]
  expect sized(areas, :east, 42) fails Refusal.opens_into("Room at -9958,0")
  expect sized(areas, :east, 43) fails Refusal.overlap("Room at -9958,0")
  expect sized(areas, :south, 23) fails Refusal.shallow_steps
}

test "a doorway's typed size can bring it to a room, and moves its other side only if it has to" {
  areas = [room(102, 0, 2, 30, kind: :doorway), room(0, 0, 100, 100), room(106, 0, 100, 100)]
  expect sized(areas, :east, 4) == rect(102, 0, 4, 30)
  expect sized(areas, :east, 5) fails Refusal.overlap("Room at 0,0")
  areas_in_reach = [room(104, 0, 2, 30, kind: :doorway), areas[1], areas[2]]
  expect sized(areas_in_reach, :east, 6) == rect(100, 0, 6, 30)
}

// A plain model of README.md's rule for a typed size. It finds what's touched by leaning on it.
fn leans_on(rect: Rect, other: Area) -> Bool {
  Direction.all.any(side => rect.stretched(side, 1).overlaps(other.rect))
}

fn is_in_the_way(other: Area, before: Rect, after: Rect) -> Bool {
  is_newly_touched = leans_on(after, other) and not leans_on(before, other)
  after.overlaps(other.rect) or (is_newly_touched and other.kind != :doorway)
}

fn modeled(others: [Area], before: Rect, side: Direction, growth: Int) -> Rect? {
  ways = [before.stretched(side, growth), before.stretched(side.opposite(), growth)]
  usable = ways.filter(after => not others.any(other => is_in_the_way(other, before, after)))
  touched = others.filter(other => leans_on(before, other))
  keeping = usable.filter(after => touched.all(other => leans_on(after, other)))
  if keeping.is_empty() { usable.first() } else { keeping.first() }
}

test "any typed size moves the side that keeps its neighbors, or names an area in the way" (
  sketch: Sketch,
  side: Direction,
) {
  start = sketch.plan()
  for index, area in start.areas {
    if area.kind == :doorway { continue }
    others = start.areas.filter(other => other != area)
    for length in cell_size / 2..=7 * cell_size by cell_size / 2 {
      var plan = copy start
      growth = length - area.rect.along(side.axis).length()
      set_length(edit plan, index, side, length) catch refusal {
        expect modeled(others, area.rect, side, growth) is none
        (:overlap(name) | :opens_into(name)) = refusal else panic("no area is named")
        ways = [side, side.opposite()].map(moving => area.rect.stretched(moving, growth))
        named = others.filter(other => other.name == name)
        expect named.any(other => ways.any(after => is_in_the_way(other, area.rect, after)))
        continue
      }

      expect plan.areas[index].rect == modeled(others, area.rect, side, growth)
    }
  }
}

test "an area keeps its pile when it's moved or resized, or its steps change" {
  var plan = plan_of([room(0, 0, 36, 60, kind: staircase(6, :south))])
  plan.set_area_pile(0, :west)
  reshape(edit plan, 0, rect(24, 0, 36, 60))
  set_length(edit plan, 0, :east, 40)
  set_flight(edit plan, 0, Flight { steps: 5, riser: 7, down: :north })
  expect (plan.areas[0].rect, plan.areas[0].pile) == (rect(24, 0, 40, 60), some(:west))
}

test "a typed size doesn't bring a room to the doorway of one that runs another way" {
  door = room(106, 0, 6, 30, kind: :doorway)
  areas = [room(0, 0, 100, 100), door, turned(room(112, 0, 100, 100), :east)]
  expect sized(areas, :east, 106) == rect(-6, 0, 106, 100)
}
