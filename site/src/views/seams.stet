// The seams on the floor plan, and the handles that they're dragged by.
import ../rules/geometry { Line, Point }
import ../rules/runs
import ../state/camera
import ../state/job
import ../state/pointer
import ./shapes { At, line_path }

pub view Seams() {
  for index, crossing in job.estimate.crossings key index {
    <path
      class="busy"
      class.mild={crossing.is_in_doorway}
      d={crossing.stretches.map(line_path).join("")}
    />
  }
  for index, seam in job.estimate.seams key index {
    <path class="seam" class.forced={seam.pin is none} d={line_path(seam.line)}/>
  }
}

pub view SeamHandles() {
  for seam in job.estimate.seams.filter(seam => seam.pin is none) key line_path(seam.line) {
    <Handle
      line={seam.line}
      data-seam="forced"
      aria-label="Forced seam {job.estimate.name_of(seam)}"
      on.pointerdown={pointer.aim(:forced_seam(seam.line))}
      on.focus={job.select(none)}
      on.keydown.enter={
        // The focus stays on the board, so that the arrows can move the seam.
        event.stop_propagation()
        pointer.tap(:forced_seam(seam.line), seam.line.middle())
      }
    />
  }
  for index, run in runs.pinned_runs(job.plan) key index {
    pin = job.plan.pins.get(index) else continue
    <Handle
      line={run}
      data-seam="{index}"
      class.idle={job.estimate.seam_of(index) is none}
      class.chosen={job.selection == :pin(index)}
      aria-label={job.estimate.title_of(index)}
      on.pointerdown={pointer.aim(:pinned_seam(pin))}
      on.focus={job.select(:pin(index))}
    />
  }
}

// The whole line can be dragged. The knob only shows that it can, and keeps clear of the letters.
view Handle(line: Line, ...g) {
  along = line.span.from + line.span.length() * 3 / 10
  has_knob =
    F64(line.span.length()) / camera.pixel >= 56.0 and not runs.is_in_doorway(job.plan, line)

  <g class="handle {line.axis.name}" role="button" tabindex="0" ...>
    <path class="run" d={line_path(line)}/>
    <path class="reach" d={line_path(line)}/>
    if has_knob {
      <At point={Point.on(line.axis, along, line.at)} pixel={camera.pixel}>
        <g transform="rotate({if line.axis == :vertical { 0 } else { 90 }})">
          <rect class="knob" x="-13" y="-8" width="26" height="16" rx="8"/>
          <path class="arrows" d="M-4 -3.5l-4 3.5 4 3.5M4 -3.5l4 3.5-4 3.5"/>
        </g>
      </At>
    }
  </g>
}
