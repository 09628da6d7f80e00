// A doorway is thinner than a seam's reach, so a click on it means the doorway. Its seam is
// selected by a tag, which appears beside it.
import ../editing/doorways { is_under_door, wall_axis }
import ../editing/seam_handles { SeamHandle, forced_handles, pinned_handles }
import ../rules/geometry { Line, Point }
import ../rules/parts { Area }
import ../rules/runs
import ../state/camera
import ../state/job
import ../state/pointer { Door }
import ./shapes { At, line_path, rects_path }

// In pixels. A doorway that's this thick has room to press beside its seam.
const roomy = 48.0

// In pixels. This keeps a tag off the doorway's handles and measurements.
const clearance = 28

// The doorway that's selected, or that has the selected seam.
live doorway_in_hand = match job.selection {
  some(:area(index)) if job.plan.areas.get(index)?.kind == :doorway => some(index)
  some(:pin(pin)) => doorway_over(pin)
  else => none
}

fn doorway_over(pin: Size) -> Size? {
  run = try runs.pinned_runs(job.plan).get(pin)
  job.plan.areas.find_where(area => is_under_door(job.plan, area, run))
}

live tags = if @doorway_in_hand is some(index) { tags_for(job.plan.areas[index]) } else { [] }

fn tags_for(doorway: Area) -> List<SeamHandle> {
  all = pinned_handles(job.plan) + forced_handles(job.estimate)
  all.filter(seam => is_under_door(job.plan, doorway, seam.line()))
}

pub live doorway_hint: Text? = if @tags.is_empty() {
  none
} else if job.selection is some(:pin(_)) {
  "The seam is selected, so a drag moves it. Click or tap its doorway to select that."
} else {
  "The doorway is selected, and drags along its wall. For just its seam, use the Seam tag."
}

pub view DoorwayHandles() {
  fn aim(index: Size, event: PointerEvent) {
    seams = tags_for(job.plan.areas[index])
    if seams.first_where(seam => seam.is_selected(job.selection)) is some(chosen) {
      pointer.aim(:door(Door { doorway: index, seam: :seam(chosen), slides: none }))
    } else if job.selection != :area(index) and seams.first() is some(first) {
      pointer.aim(:door(Door { doorway: index, seam: :seam(first), slides: first.line().axis }))
    } else {
      pointer.aim_at_floor(:area(index), event)
    }
  }

  for index, area in job.plan.areas key index {
    if area.kind != :doorway { continue }
    (rect, axis) = (area.rect, wall_axis(job.plan, area))
    if F64(rect.across(axis).length()) / camera.pixel >= roomy { continue }
    middle = Line { axis, at: rect.across(axis).middle(), span: rect.along(axis) }
    <g class="doorway" role="presentation" on.pointerdown={aim(index, event)}>
      <path d={rects_path([rect])}/>
      <path class="reach" d={line_path(middle)}/>
    </g>
  }
}

// They hang toward the middle of the view, so that its edge doesn't cut them off.
pub view SeamTags() {
  doorway = job.plan.areas.get(@doorway_in_hand else return) else return
  axis = wall_axis(job.plan, doorway)
  wall = doorway.rect.across(axis)
  (side, way) = if wall.to <= camera.middle_point().across(axis) {
    (wall.to, 1)
  } else {
    (wall.from, -1)
  }

  edge = Point.on(axis, doorway.rect.along(axis).middle(), side)
  tag_size = if axis == :horizontal { 30 } else { 70 }

  for rank, tag in @tags key rank {
    at = Point.on(axis, 0, way * (clearance + tag_size / 2 + tag_size * rank))
    <At class="screen-only" point={edge} pixel={camera.pixel} aria-hidden="true">
      if rank == 0 { <path class="string" d="M0 0L{at.x} {at.y}"/> }
      <g
        class="seam-tag {tag.line().axis.name}"
        class.chosen={tag.is_selected(job.selection)}
        transform="translate({at.x} {at.y})"
        role="presentation"
        on.pointerdown={pointer.aim(:seam(tag))}
      >
        <rect class="reach" x="-35" y="-15" width="70" height="30"/>
        <rect class="face" x="-32" y="-11" width="64" height="22" rx="11"/>
        <path
          class="arrows"
          transform="translate(-18 0) rotate({if tag.line().axis == :vertical { 0 } else { 90 }})"
          d="M-3 -3.5l-4 3.5 4 3.5M3 -3.5l4 3.5-4 3.5"
        />
        <text x="9">"Seam"</text>
      </g>
    </At>
  }
}
