import ../rules/estimate { Estimate }
import ../rules/parts { max_coordinate }
import ../rules/sketches { Sketch, plan_of, room, turned, with_any_piles }

type Near = Int where -20 <= it <= 540

type Choice =
  | area
  | seam
  | walkway
  | sides(Direction)
  | joint
  | new_area(Stencil)
  | doorway
  | new_walkway
  | new_seam

// A stroke with no end is a tap. A wild one ends at the edge of the paper.
data Stroke { choice: Choice, which: u8, from: (Near, Near), to: (Near, Near)?, is_wild: Bool }

fn Stroke.grip(self, plan: Plan) -> Grip? {
  match @choice {
    :area => :part(:area(try pick(@which, plan.areas.size)))
    :seam => :part(:pin(try pick(@which, plan.pins.size)))
    :walkway => :part(:walkway(try pick(@which, plan.walkways.size)))
    :sides(side) => :sides(try pick(@which, plan.areas.size), [side])
    :joint => :joint(0, (try plan.walkways.first()).to)
    :new_area(stencil) => :new_area(stencil)
    :doorway => :new_doorway
    :new_walkway => :new_walkway
    :new_seam => :new_seam
  }
}

fn pick(which: u8, count: Size) -> Size? {
  if count == 0 { none } else { Int(which) % count }
}

fn Stroke.make(self, base: Plan, grip: Grip) -> Edit {
  gesture = Gesture { base, grip, from: Point { x: @from.0, y: @from.1 } }
  (x, y) = @to else return gesture.tap()
  gesture.drag(Point { x: if @is_wild { max_coordinate } else { x }, y })
}

fn count_like(part: Part, plan: Plan) -> (Size, Size) {
  match part {
    :area(index) => (index, plan.areas.size)
    :pin(index) => (index, plan.pins.size)
    :walkway(index) => (index, plan.walkways.size)
  }
}

test "any gesture is refused, or selects a real part and leaves every seam on the floor" (
  sketch: Sketch,
  strokes: List<Stroke>,
  seed: u32?,
) {
  var plan = sketch.plan()
  if seed is some(found) { plan = with_any_piles(plan, found) }
  for stroke in strokes[..min(strokes.size, 20)] {
    edited = stroke.make(plan, stroke.grip(plan) else continue) catch _ { continue }
    (index, count) = count_like(edited.part else panic("a gesture always selects"), edited.plan)
    expect index < count
    plan = edited.plan
    expect plan.pins.all(pin => plan.has_room_for(pin.axis, pin.at))
  }

  expect Estimate.of(plan).floor_area() == plan.areas.sum(area => area.rect.area())
}

test "a tap adds a seam along the pile of the floor that it's on" {
  door = room(90, 0, 12, 30, kind: :doorway)
  base = plan_of([turned(room(0, 0, 90, 90), :west), door, room(200, 0, 90, 90)])
  taps = [30, 96, 230].map(x => Gesture { base, grip: :new_seam, from: Point { x, y: 15 } })
  expect taps.map(gesture => gesture.tap().plan.pins[0].axis)
    == [:horizontal, :horizontal, :vertical]
}
