// Which part of the plan is in the window.
import page
import extra/gestures { Motion, Placement }
import ../rules/geometry { Point, Rect, bounds }
import ../rules/parts { max_coordinate }
import ../rules/plan { Plan }
import ./job

// In pixels, these are the most room that's left round the plan, and how far an arrow key pans.
const widest_margin = 28.0
const pan_step = 40.0

// The size of the drawing on the screen, in pixels.
var frame = (900.0, 480.0)

// The window is fitted to `home` until someone pans or zooms.
var home = extent_of(job.saved_plan)
var moved_to: Placement? = none

live placement = @moved_to else fitted(@home, @frame)

// The size of a pixel, in the plan's units.
pub live pixel = 1.0 / @placement.scale

pub live view_box = {
  (left, top) = @placement.point_under(0.0, 0.0)
  "{left} {top} {@frame.0 * @pixel} {@frame.1 * @pixel}"
}

task measure {
  await page.watch_rect("#floor", box => {
    if box is some(found) and found.width > 0.0 and found.height > 0.0 {
      @frame = (found.width, found.height)
    }
  })
}

pub fn point_under(event: PointerEvent) -> Point { point_at(event.x, event.y) }
pub fn middle_point() -> Point { point_at(@frame.0 / 2.0, @frame.1 / 2.0) }

fn point_at(across: F64, down: F64) -> Point {
  (x, y) = @placement.point_under(across, down)
  Point { x: on_sheet(x), y: on_sheet(y) }
}

fn on_sheet(at: F64) -> Int { at.round().to_int_clamped(-max_coordinate, max_coordinate) }

pub fn follow(motion: Motion) {
  var moved = @placement
  moved.follow(motion, min_scale: 0.03, max_scale: 12.0)
  @moved_to = moved
}

// Looks a little further the way that `toward` points.
pub fn pan(toward: Point) {
  (dx, dy) = (F64(toward.x.clamp(-1, 1)), F64(toward.y.clamp(-1, 1)))
  follow(Motion { x: 0.0, y: 0.0, dx: -pan_step * dx, dy: -pan_step * dy })
}

pub fn zoom(scale: F64) {
  follow(Motion { x: @frame.0 / 2.0, y: @frame.1 / 2.0, scale })
}

pub fn fit() { (@home, @moved_to) = (extent_of(job.saved_plan), none) }

// Unless someone has chosen the view, it's fitted again when the plan outgrows it.
pub fn keep_in_view(plan: Plan) {
  seen = Rect.between(point_at(0.0, 0.0), point_at(@frame.0, @frame.1))
  if @moved_to is none and not plan.areas.all(area => seen.holds(area.rect)) {
    @home = extent_of(plan)
  }
}

// An empty plan shows enough paper for a few rooms.
fn extent_of(plan: Plan) -> Rect {
  grid = plan.units.usual().grid
  if plan.areas.is_empty() {
    return Rect { left: 0, top: 0, right: 80 * grid, bottom: 50 * grid }
  }

  bounds(plan.areas.map(area => area.rect)).grown(grid)
}

fn fitted(extent: Rect, size: (F64, F64)) -> Placement {
  (width, height) = size
  margin = min(widest_margin, width / 40.0)
  across = max(width - 2.0 * margin, margin) / F64(extent.width())
  down = max(height - 2.0 * margin, margin) / F64(extent.height())
  scale = min(min(across, down), 4.0)
  middle = extent.middle()
  Placement {
    x: width / 2.0 - F64(middle.x) * scale,
    y: height / 2.0 - F64(middle.y) * scale,
    scale,
  }
}
