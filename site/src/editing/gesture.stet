// What a drag does to a plan. Each move starts again from the plan as it was at the press, so a
// drag can always be brought back, or given up.
import ../rules/geometry { Direction, Point, Rect }
import ../rules/plan { Part, Plan }
import ./area_edits { Stencil }
import ./doorways
import ./seam_edits
import ./walkway_edits

// What the pointer took hold of, or is about to add.
pub type Grip =
  | part(Part)
  | sides(area: Size, sides: List<Direction>)
  | joint(walkway: Size, at: Point)
  | new_area(Stencil)
  | new_doorway
  | new_walkway
  | new_seam

pub data Gesture { base: Plan, grip: Grip, from: Point }

// A changed plan, and the part of it to select.
pub data Edit { plan: Plan, part: Part? }

pub fn Gesture.drag(self, to: Point) -> Edit {
  var plan = @base
  by = to.minus(@from)
  match @grip {
    :part(:pin(index)) => seam_edits.drag_seam(edit plan, index, @from, to)
    :part(:area(index)) if plan.areas[index].kind == :doorway =>
      doorways.drag_doorway(edit plan, index, by)
    :part(:area(index)) => area_edits.reshape(edit plan, index, area_edits.moved(@base, index, by))
    :part(:walkway(index)) => walkway_edits.drag(edit plan, index, by)
    :joint(_, at) => walkway_edits.bend(edit plan, at, at.plus(by))
    :sides(index, sides) =>
      area_edits.reshape(edit plan, index, area_edits.resized(@base, index, sides, by))
    :new_area(stencil) => area_edits.draw(edit plan, stencil, @from, to)
    :new_doorway => doorways.add_doorway(edit plan, @from, to)
    :new_walkway => walkway_edits.draw(edit plan, @from, to)
    :new_seam => seam_edits.add_seam(edit plan, area_edits.heading(@from, to).axis, @from)
  }

  Edit { part: @subject(plan), plan }
}

pub fn Gesture.tap(self) -> Edit {
  var plan = @base
  match @grip {
    :part(_) | :sides(_, _) | :joint(_, _) => {}
    :new_area(stencil) => area_edits.stamp(edit plan, stencil, @from)
    :new_doorway | :new_walkway => return @drag(@from)
    :new_seam => seam_edits.add_seam(edit plan, @base.pile_at(@from).axis, @from)
  }

  Edit { part: @subject(plan), plan }
}

fn Gesture.subject(self, changed: Plan) -> Part {
  match @grip {
    :part(part) => part
    :sides(index, _) => :area(index)
    :joint(index, _) => :walkway(index)
    :new_area(_) | :new_doorway => :area(changed.areas.size - 1)
    :new_walkway => :walkway(changed.walkways.size - 1)
    :new_seam => :pin(changed.pins.size - 1)
  }
}

// The area that a drag is asking for, whether or not it's allowed.
pub fn Gesture.outline(self, to: Point) -> Rect? {
  match @grip {
    :part(:area(index)) => area_edits.moved(@base, index, to.minus(@from))
    :sides(index, sides) => area_edits.resized(@base, index, sides, to.minus(@from))
    :new_area(_) => area_edits.drawn(@base, @from, to)
    else => none
  }
}

// Moves a part by an exact amount, with no snapping. A seam only moves sideways.
pub fn nudge(edit plan: Plan, part: Part, by: Point) {
  match part {
    :area(index) => area_edits.reshape(edit plan, index, plan.areas[index].rect.moved(by))
    :walkway(index) => walkway_edits.shift(edit plan, index, by)
    :pin(index) => {
      at = plan.pins[index].at.plus(by).across(plan.pins[index].axis)
      seam_edits.move_seam_to(edit plan, index, at)
    }
  }
}
