// The drawing board.
import icons { Icon }
import extra/gestures
import ../state/camera
import ../state/job
import ../state/pointer
import ./floor
import ./seams { SeamHandles, Seams }

const zoom_step = 1.4

pub view Board() {
  <section class="board" aria-label="Floor plan">
    <div class="frame">
      <Drawing/>
      <ZoomButtons/>
    </div>
  </section>
}

view Drawing() {
  <svg
    id="floor"
    viewBox={camera.view_box}
    role="group"
    aria-label="Drawing"
    tabindex="0"
    on.pointerdown={pointer.press(event)}
    on.pointermove={pointer.move(event)}
    on.pointerup={pointer.lift(event)}
    on.pointercancel={pointer.cancel(event)}
    on.pointerleave={job.light(none)}
    on.wheel={
      // A plain wheel is left to scroll the page. A trackpad's pinch comes with Ctrl.
      if event.ctrl or event.meta {
        event.prevent_default()
        camera.follow(gestures.wheel(event))
      }
    }
  >
    <floor.Paper/>
    <floor.Walls/>
    <floor.Carpet/>
    <floor.Walkways/>
    <Seams/>
    <floor.Names/>
    <SeamHandles/>
  </svg>
}

view ZoomButtons() {
  <div class="zoom screen-only">
    <button class="icon small" aria-label="Zoom in" on.click={camera.zoom(zoom_step)}>
      <Icon name={icons.plus}/>
    </button>
    <button class="icon small" aria-label="Zoom out" on.click={camera.zoom(1.0 / zoom_step)}>
      <Icon name={icons.minus}/>
    </button>
    <button
      class="icon small"
      aria-label="Show the whole plan"
      data-tip="Show the whole plan"
      on.click={camera.fit()}
    >
      <Icon name={icons.maximize}/>
    </button>
  </div>
}
