// What a press on a doorway does. A doorway is usually thinner than a seam's reach, so where the
// press lands can't tell the two apart. A tap always selects the doorway, and a tag then appears
// beside it for each of its seams. A drag goes by what's selected, and then by the way it starts.
import ../rules/estimate { Estimate }
import ../rules/geometry { Line, Span }
import ../rules/parts { Area }
import ../rules/plan { Part, Plan }
import ../rules/runs
import ./doorways { wall_axis }
import ./gesture { Gesture }
import ./seam_handles { SeamHandle, forced_handles, pinned_handles }
import ./targets { Fork, Target, floor_target }

// In pixels. A doorway that's this thick has room to press beside its seam, so it's pressed as any
// other area is.
pub const roomy_thickness = 48.0

// In pixels. On a phone, a foot of wall is less than a finger may slip in a tap. So a doorway
// that's in hand starts to follow after only this much.
const least_drag = 6.0

// `seams` are those that have a tag at the doorway.
pub fn doorway_target(
  index: Size,
  seams: [SeamHandle],
  selection: Part?,
  is_finger: Bool,
) -> Target {
  doorway = Part.area(index)

  // With one of its seams selected, any drag moves that seam.
  if seams.first_where(seam => seam.is_selected(selection)) is some(seam) {
    return :fork(Fork {
      tapped: doorway,
      axis: seam.line().axis,
      along: :seam(seam),
      across: :seam(seam),
    })
  }

  // With neither selected, a drag along the seam slides the doorway, and one across it the seam.
  if selection != doorway and seams.first() is some(seam) {
    return :fork(Fork {
      tapped: doorway,
      axis: seam.line().axis,
      along: :grip(:part(doorway)),
      across: :seam(seam),
    })
  }

  floor_target(doorway, selection, is_finger)
}

// How many pixels the pointer goes before this gesture follows it, if that's less than is usual.
pub fn early_start(gesture: Gesture) -> F64? {
  (:part(:area(index)) | :sides(index, _)) = gesture.grip else return none
  if gesture.base.areas[index].kind == :doorway { least_drag } else { none }
}

// The doorway whose tags show: the one that's selected, or the first that tags the selected seam.
pub fn tagged_doorway(plan: Plan, selection: Part?) -> Size? {
  match selection {
    some(:area(index)) if plan.areas.get(index)?.kind == :doorway => index
    some(:pin(pin)) => {
      run = try runs.pinned_runs(plan).get(pin)
      plan.areas.find_where(area => has_tag_for(plan, area, run))
    }
    else => none
  }
}

pub fn tagged_seams(plan: Plan, estimate: Estimate, doorway: Area) -> List<SeamHandle> {
  all = pinned_handles(plan) + forced_handles(estimate)
  all.filter(seam => has_tag_for(plan, doorway, seam.line()))
}

// A doorway has a tag for each seam that it hides from a press: one that's under its door, and one
// that runs along the wall through it and on past it.
fn has_tag_for(plan: Plan, area: Area, seam: Line) -> Bool {
  Span { from, to } = area.rect.across(seam.axis)
  area.kind == :doorway
    and from <= seam.at <= to
    and seam.span.overlaps(area.rect.along(seam.axis))
    and (area.rect.holds(seam.rect()) or seam.axis == wall_axis(plan, area))
}
