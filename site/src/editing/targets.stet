// What a press on the board is aimed at.
import ../rules/geometry { Axis, Point }
import ../rules/plan { Part }
import ./area_edits { heading }
import ./gesture { Grip }
import ./seam_handles { SeamHandle }

pub type Target =
  | grip(Grip)
  | seam(SeamHandle)
  // A tap selects the part, and a drag pans the view.
  | tap_only(Part)
  | fork(Fork)

// A press that waits to see what follows. A tap selects one thing, and what a drag takes goes by
// whether it starts along the axis or across it.
pub data Fork { tapped: Part, axis: Axis, along: Target, across: Target }

pub fn Fork.dragged(self, from: Point, to: Point) -> Target {
  if heading(from, to).axis == @axis { @along } else { @across }
}

// A finger has to be able to pan over the floor, so it only drags a part that's already selected.
pub fn floor_target(part: Part, selection: Part?, is_finger: Bool) -> Target {
  if is_finger and selection != part { :tap_only(part) } else { :grip(:part(part)) }
}
