// The handles by which rooms, closets, doorways and stairs are moved and resized.
import ../editing/doorways
import ../rules/geometry { Direction, Point, Rect, zero }
import ../rules/parts { Area }
import ../state/camera
import ../state/job
import ../state/pointer
import ./shapes { At, rects_path }

const handle_sides: List<List<Direction>> = [
  [:north], [:east], [:south], [:west],
  [:north, :east], [:south, :east], [:south, :west], [:north, :west],
]

pub view AreaHandles() {
  for index, area in job.plan.areas key index {
    <path
      class="area"
      role="button"
      tabindex="0"
      on.focus={job.select(:area(index))}
      aria-label={area.name}
      d={rects_path([area.rect])}
      on.pointerdown={pointer.aim_at_floor(:area(index), event)}
    />
  }
}

pub view SelectedArea() {
  some(:area(index)) = job.selection else return
  area = job.plan.areas.get(index) else return
  (rect, middle) = (area.rect, area.rect.middle())

  <g class="selected screen-only">
    <path class="outline" d={rects_path([rect])}/>
    <Measure point={Point { ..middle, y: rect.top }} length={rect.width()} turn={0}/>
    <Measure point={Point { ..middle, x: rect.left }} length={rect.height()} turn={-90}/>
    for position, sides in handle_sides key position {
      if not has_handle(area, sides) { continue }
      offset = handle_offset(area, sides)
      <At
        class="grip"
        data-sides={sides.map(side => side.name).join(" ")}
        point={handle_point(rect, sides)}
        pixel={camera.pixel}
        on.pointerdown={pointer.aim(:grip(:sides(index, sides)))}
      >
        <circle class="reach" cx={offset.x} cy={offset.y} r="10"/>
        <rect x={offset.x - 4} y={offset.y - 4} width="8" height="8" rx="1.5"/>
      </At>
    }
  </g>
}

// Handles on the long sides of a thin area, such as a doorway, would leave nothing to move it by.
fn has_handle(area: Area, sides: [Direction]) -> Bool {
  sides.all(side => {
    F64(area.rect.along(side.axis).length()) / camera.pixel >= 24.0
      or (area.kind == :doorway and side.axis == doorways.wall_axis(job.plan, area))
  })
}

// For the same reason, a doorway's handles stand clear of it by this many pixels.
fn handle_offset(area: Area, sides: [Direction]) -> Point {
  if area.kind != :doorway { return zero }
  handle_point(Rect.between(zero, zero).grown(9), sides)
}

fn handle_point(rect: Rect, sides: [Direction]) -> Point {
  var point = rect.middle()
  for side in sides {
    point = Point.on(side.axis, rect.edge(side), point.across(side.axis))
  }

  point
}

view Measure(point: Point, length: Int, turn: Int) {
  <At class="measure" point={point} pixel={camera.pixel}>
    <g transform="rotate({turn}) translate(0 -19)">
      <rect x="-28" y="-9" width="56" height="18" rx="9"/>
      <text>{job.length_text(length)}</text>
    </g>
  </At>
}

pub view OpenableWalls() {
  <path
    class="openable screen-only"
    d={rects_path(doorways.walls(job.plan).map(wall => wall.rect))}
  />
}

// Shows where a drag is trying to put an area that can't go there.
pub view Obstacle() {
  outline = pointer.obstacle?.outline else return

  <path class="refused" d={rects_path([outline])}/>
}
