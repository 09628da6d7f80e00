// The handles by which walkways are moved and bent.
import ../state/camera
import ../state/job
import ../state/pointer
import ./shapes { At, leg_path }

pub view WalkwayHandles() {
  for index, walkway in job.plan.walkways key index {
    <path
      class="leg"
      role="button"
      tabindex="0"
      on.focus={job.select(:walkway(index))}
      aria-label="Walkway {index + 1}"
      d={leg_path(walkway.from, walkway.to)}
      on.pointerdown={pointer.aim_at_floor(:walkway(index), event)}
    />
  }
}

pub view SelectedWalkway() {
  some(:walkway(index)) = job.selection else return
  walkway = job.plan.walkways.get(index) else return

  <g class="screen-only">
    <path class="center" d={leg_path(walkway.from, walkway.to)}/>
    for position, end in [walkway.from, walkway.to] key position {
      <At
        class="end"
        point={end}
        pixel={camera.pixel}
        on.pointerdown={pointer.aim(:grip(:joint(index, end)))}
      >
        <circle class="reach" r="12"/>
        <circle class="dot" r="5"/>
      </At>
    }
  </g>
}
