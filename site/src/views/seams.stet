// The seams on the floor plan, and the handles that they're dragged by.
import ../editing/seam_handles { SeamHandle, pinned_handles }
import ../rules/geometry { Point }
import ../rules/runs
import ../state/camera
import ../state/job
import ../state/pointer
import ./shapes { At, line_path }

pub view Seams() {
  for index, crossing in job.estimate.crossings key index {
    <path
      class="busy"
      class.mild={crossing.is_under_a_door}
      d={crossing.stretches.map(line_path).join("")}
    />
  }
  for index, seam in job.estimate.seams key index {
    <path class="seam" class.forced={seam.pin is none} d={line_path(seam.line)}/>
  }
}

pub view SeamHandles() {
  for seam in job.estimate.seams.filter(seam => seam.pin is none) key line_path(seam.line) {
    handle = SeamHandle.of(job.plan, seam) else continue
    <Handle
      handle={handle}
      data-seam="forced"
      aria-label="Forced seam {job.estimate.name_of(seam)}"
      on.keydown.enter={
        // The focus stays on the board, so that the arrows can move the seam.
        event.stop_propagation()
        pointer.select_seam(handle, seam.line.middle())
      }
    />
  }
  for index, handle in pinned_handles(job.plan) key index {
    <Handle
      handle={handle}
      data-seam="{index}"
      class.idle={job.estimate.seam_of(index) is none}
      aria-label={job.estimate.title_of(index)}
    />
  }
}

// The whole line can be dragged. The knob only shows that it can, and keeps clear of the letters.
view Handle(handle: SeamHandle, ...g) {
  line = handle.line()
  along = line.span.from + line.span.length() * 3 / 10
  has_knob =
    F64(line.span.length()) / camera.pixel >= 56.0 and not runs.is_under_a_door(job.plan, line)

  <g
    class="handle {line.axis.name}"
    class.chosen={handle.is_selected(job.selection)}
    role="button"
    tabindex="0"
    on.pointerdown={pointer.aim(:seam(handle))}
    on.focus={job.select(handle.part())}
    ...
  >
    <path class="run" d={line_path(line)}/>
    <path class="reach" d={line_path(line)}/>
    if has_knob {
      <At point={Point.on(line.axis, along, line.at)} pixel={camera.pixel}>
        <g transform="rotate({if line.axis == :vertical { 0 } else { 90 }})">
          <rect class="knob" x="-13" y="-8" width="26" height="16" rx="8"/>
          <path class="arrows" d="M-4 -3.5l-4 3.5 4 3.5M4 -3.5l4 3.5-4 3.5"/>
        </g>
      </At>
    }
  </g>
}
