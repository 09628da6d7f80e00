import ../rules/geometry { Point, zero }
import ../rules/sketches { pin, plan_of, room }
import ./gesture { Grip }

const floor = [room(0, 0, 60, 120), room(66, 0, 60, 120), room(60, 30, 6, 30, kind: :doorway)]
const suite = plan_of(floor, pins: [pin(:vertical, 63, 45), pin(:vertical, 30, 45)])
const door = Part.area(2)

fn tags(plan: Plan) -> List<SeamHandle> { tagged_seams(plan, Estimate.of(plan), plan.areas[2]) }

// What a drag takes if it starts along the wall, and if it starts across it.
fn drags(selection: Part?, is_finger: Bool) -> (Target, Target) {
  target = doorway_target(2, tags(suite), selection, is_finger)
  :fork(fork) = target else return (target, target)
  expect fork.tapped == door
  (fork.dragged(zero, Point { x: 2, y: -9 }), fork.dragged(zero, Point { x: 9, y: 2 }))
}

test "a drag from a doorway takes what's selected, or else goes by the way that it starts" {
  is_finger = each(false, true)
  (doorway, seam) = (Target.grip(:part(door)), Target.seam(pinned_handles(suite)[0]))
  expect drags(door, is_finger) == (doorway, doorway)
  expect drags(:pin(0), is_finger) == (seam, seam)
  expect drags(each(none, some(Part.area(0)), some(Part.pin(1))), is_finger) == (doorway, seam)
}

test "a doorway with no seam is pressed as any area is" {
  expect doorway_target(2, [], none, false) == :grip(:part(door))
  expect doorway_target(2, [], none, true) == :tap_only(door)
}

test "a doorway's tags show when it or its seam is selected" {
  selections = [none, some(Part.area(0)), some(door), some(Part.pin(0)), some(Part.pin(1))]
  expect selections.map(it => tagged_doorway(suite, it)) == [none, none, some(2), some(2), none]
}

test "a seam that runs on along the wall has a tag, but not one that runs from room to room" {
  double =
    plan_of(floor[..] + [room(60, 60, 6, 30, kind: :doorway)], pins: [pin(:vertical, 63, 45)])
  expect tags(double).size == 1 and not runs.is_under_a_door(double, tags(double)[0].line())
  expect tags(plan_of(floor, pins: [pin(:horizontal, 63, 45)])).is_empty()
}

test "only a doorway starts to follow a drag early, whether it's moved or sized" {
  grips = [Grip.part(door), :sides(2, [:north]), :part(:area(0)), :part(:pin(0))]
  expect grips.map(grip => early_start(Gesture { base: suite, grip, from: zero }))
    == [some(6.0), some(6.0), none, none]
}
