// What a doorway is pressed by, and the tags that select its seams. editing/doorway_press.stet says
// what a press does.
import ../editing/doorway_press { doorway_target, roomy_thickness, tagged_doorway, tagged_seams }
import ../editing/doorways { wall_axis }
import ../rules/geometry { Line, Point }
import ../state/camera
import ../state/job
import ../state/pointer
import ./shapes { At, line_path, rects_path }

// In pixels. This keeps a tag off the doorway's handles and measurements.
const clearance = 28

live doorway_in_hand = tagged_doorway(job.plan, job.selection)

live tags = if @doorway_in_hand is some(index) {
  tagged_seams(job.plan, job.estimate, job.plan.areas[index])
} else {
  []
}

pub live doorway_hint: Text? = if @tags.is_empty() {
  none
} else if job.selection is some(:pin(_)) {
  "The seam is selected, so a drag moves it. Click or tap its doorway to select that."
} else {
  "The doorway is selected, and drags along its wall. For just its seam, use the Seam tag."
}

pub view DoorwayHandles() {
  fn aim(index: Size, event: PointerEvent) {
    seams = tagged_seams(job.plan, job.estimate, job.plan.areas[index])
    pointer.aim(doorway_target(index, seams, job.selection, event.touch))
  }

  for index, area in job.plan.areas key index {
    if area.kind != :doorway { continue }
    (rect, axis) = (area.rect, wall_axis(job.plan, area))
    if F64(rect.across(axis).length()) / camera.pixel >= roomy_thickness { continue }
    middle = Line { axis, at: rect.across(axis).middle(), span: rect.along(axis) }
    <g class="doorway" role="presentation" on.pointerdown={aim(index, event)}>
      <path d={rects_path([rect])}/>
      <path class="reach" d={line_path(middle)}/>
    </g>
  }
}

// They hang toward the middle of the view, so that its edge doesn't cut them off.
pub view SeamTags() {
  doorway = job.plan.areas.get(@doorway_in_hand else return) else return
  axis = wall_axis(job.plan, doorway)
  wall = doorway.rect.across(axis)
  (side, way) = if wall.to <= camera.middle_point().across(axis) {
    (wall.to, 1)
  } else {
    (wall.from, -1)
  }

  edge = Point.on(axis, doorway.rect.along(axis).middle(), side)
  tag_size = if axis == :horizontal { 30 } else { 70 }

  for rank, tag in @tags key rank {
    at = Point.on(axis, 0, way * (clearance + tag_size / 2 + tag_size * rank))
    <At class="screen-only" point={edge} pixel={camera.pixel} aria-hidden="true">
      if rank == 0 { <path class="string" d="M0 0L{at.x} {at.y}"/> }
      <g
        class="seam-tag {tag.line().axis.name}"
        class.chosen={tag.is_selected(job.selection)}
        transform="translate({at.x} {at.y})"
        role="presentation"
        on.pointerdown={pointer.aim(:seam(tag))}
      >
        <rect class="reach" x="-35" y="-15" width="70" height="30"/>
        <rect class="face" x="-32" y="-11" width="64" height="22" rx="11"/>
        <path
          class="arrows"
          transform="translate(-18 0) rotate({if tag.line().axis == :vertical { 0 } else { 90 }})"
          d="M-3 -3.5l-4 3.5 4 3.5M3 -3.5l4 3.5-4 3.5"
        />
        <text x="9">"Seam"</text>
      </g>
    </At>
  }
}
