// The drawing board.
import ../state/camera
import ./floor
import ./seams { Seams }

pub view Board() {
  <section class="board" aria-label="Floor plan">
    <div class="frame">
      <svg id="floor" viewBox={camera.view_box} role="group" aria-label="Drawing">
        <floor.Paper/>
        <floor.Walls/>
        <floor.Carpet/>
        <floor.Walkways/>
        <floor.Names/>
        <Seams/>
      </svg>
    </div>
  </section>
}
