// The drawing board.
import icons { Icon }
import extra/gestures
import ../editing/tools { Tool }
import ../state/camera
import ../state/commands
import ../state/job
import ../state/pointer
import ../state/wording
import ./areas { AreaHandles, Obstacle, OpenableWalls, SelectedArea }
import ./doorways { DoorwayHandles, SeamTags }
import ./floor
import ./seams { SeamHandles, Seams }
import ./walkways { SelectedWalkway, WalkwayHandles }

const zoom_step = 1.4

pub view Board() {
  <section class="board" aria-label="Floor plan">
    <Toolbar/>
    <div class="frame">
      <Drawing/>
      <ZoomButtons/>
    </div>
    <Hint/>
  </section>
}

fn icon_for(tool: Tool) -> icons.Drawing {
  match tool {
    :select => icons.mouse_pointer_2
    :room => icons.square
    :closet => icons.shirt
    :stairs => icons.rows_4
    :doorway => icons.door_open
    :walkway => icons.footprints
    :seam => icons.scissors
  }
}

view Toolbar() {
  <div class="tools screen-only" role="group" aria-label="Tools">
    for tool in Tool.all {
      <button
        class="ghost"
        aria-pressed={pointer.tool == tool}
        data-tip={tool.label}
        data-tip-keys={tool.shortcut.upper_ascii()}
        on.click={pointer.choose(tool)}
      >
        <Icon name={icon_for(tool)}/>
        {tool.label}
      </button>
    }
  </div>
}

view Hint() {
  <p class="hint screen-only" class.blocked={pointer.obstacle is not none} role="status">
    if pointer.obstacle is some(obstacle) {
      "{wording.explain(obstacle.refusal, job.plan.units)}"
    } else if job.plan.areas.is_empty() and pointer.tool == :select {
      "Choose Room, and drag on the paper to begin."
    } else if pointer.tool == :select and doorways.doorway_hint is some(hint) {
      "{hint}"
    } else {
      "{pointer.tool.hint}"
    }
  </p>
}

view Drawing() {
  <svg
    id="floor"
    class.drawing={pointer.tool != :select}
    viewBox={camera.view_box}
    role="group"
    aria-label="Drawing"
    tabindex="0"
    on.pointerdown={pointer.press(event)}
    on.pointermove={pointer.move(event)}
    on.pointerup={pointer.lift(event)}
    on.pointercancel={pointer.cancel(event)}
    on.keydown={commands.press_on_board(event)}
    on.pointerleave={job.light(none)}
    on.wheel={
      // A plain wheel is left to scroll the page. A trackpad's pinch comes with Ctrl.
      if event.ctrl or event.meta {
        event.prevent_default()
        camera.follow(gestures.wheel(event))
      }
    }
  >
    <floor.Paper/>
    <floor.Walls/>
    if pointer.tool == :doorway { <OpenableWalls/> }
    <floor.Carpet/>
    <floor.Walkways/>
    <Seams/>
    <floor.Names/>
    if pointer.tool == :select {
      <AreaHandles/>
      <WalkwayHandles/>
      <SeamHandles/>
      <DoorwayHandles/>
      <SeamTags/>
    }
    <SelectedArea/>
    <SelectedWalkway/>
    <Obstacle/>
  </svg>
}

view ZoomButtons() {
  <div class="zoom screen-only">
    <button class="icon small" aria-label="Zoom in" on.click={camera.zoom(zoom_step)}>
      <Icon name={icons.plus}/>
    </button>
    <button class="icon small" aria-label="Zoom out" on.click={camera.zoom(1.0 / zoom_step)}>
      <Icon name={icons.minus}/>
    </button>
    <button
      class="icon small"
      aria-label="Show the whole plan"
      data-tip="Show the whole plan"
      on.click={camera.fit()}
    >
      <Icon name={icons.maximize}/>
    </button>
  </div>
}
