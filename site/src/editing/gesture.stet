// What a drag does to a plan. Each move starts again from the plan as it was at the press, so a
// drag can always be brought back, or given up.
import ../rules/geometry { Point }
import ../rules/plan { Part, Plan }
import ./seam_edits

// What the pointer took hold of.
pub type Grip = part(Part)

pub data Gesture { base: Plan, grip: Grip, from: Point }

// A changed plan, and the part of it to select.
pub data Edit { plan: Plan, part: Part? }

pub fn Gesture.drag(self, to: Point) -> Edit {
  var plan = @base
  match @grip {
    :part(part) => {
      if part is :pin(index) { seam_edits.drag_seam(edit plan, index, @from, to) }
      Edit { plan, part }
    }
  }
}

pub fn Gesture.tap(self) -> Edit {
  match @grip {
    :part(part) => Edit { plan: @base, part }
  }
}
