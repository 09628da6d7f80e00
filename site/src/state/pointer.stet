// Turns presses on the board into edits, or into panning and zooming.
import browser
import page
import extra/gestures
import ../editing/doorway_press
import ../editing/gesture { Gesture }
import ../editing/seam_handles { SeamHandle }
import ../editing/targets { Fork, Target, floor_target }
import ../editing/tools { Tool }
import ../rules/geometry { Point, Rect }
import ../rules/parts { Refusal }
import ../rules/patches { covers }
import ../rules/plan { Part }
import ./camera
import ./job

pub var tool = Tool.select

var pointers = gestures.Pointers.new()

// A shape notes itself here as a press bubbles past it to the board.
var aimed: Target? = none

// A press either edits, pans, waits to see which way it goes, or has been given up and does nothing
// more.
type Press = editing(Gesture) | panning(tapped: Part?) | waiting(fork: Fork, from: Point) | given_up
var held = Press.given_up

// Why the drag can't follow the pointer just now, and where it was trying to go.
pub data Obstacle { refusal: Refusal, outline: Rect? }
pub var obstacle: Obstacle? = none

pub live is_editing = @held is :editing(_)

pub fn choose(chosen: Tool) {
  give_up()
  @tool = chosen
  if chosen != :select { job.select(none) }
}

pub fn aim(target: Target) { @aimed = target }

pub fn aim_at_floor(part: Part, event: PointerEvent) {
  aim(floor_target(part, job.selection, event.touch))
}

pub action press(event: PointerEvent) {
  overlap if running

  target = target_for(@tool, @aimed.take())
  if (event.touch or event.pen) and page.exists("input:focus") { await end_entry(event) }
  @pointers.press(event)
  give_up()
  @held = if @pointers.count() == 1 and event.button == 0 and target is some(found) {
    begin(found, camera.point_under(event))
  } else {
    :panning(none)
  }
}

// A mouse ends an entry in a field as it's pressed. A finger only would after it has lifted, when
// the selection has changed and the field has gone, so the board takes the focus now.
fn end_entry(event: PointerEvent) {
  // Or else the lift would focus, and so select, whatever the entry has put under the finger.
  event.prevent_default()
  board = browser.event_of(event.handle)?.current_target?.as<browser.Element>()
    else panic("the board is handling this press")
  board.focus(focus_visible: false, prevent_scroll: true)
  await next_draw()
}

fn target_for(in_hand: Tool, aimed_at: Target?) -> Target? {
  match in_hand {
    :select => aimed_at
    :room => :grip(:new_area(:room))
    :closet => :grip(:new_area(:closet))
    :stairs => :grip(:new_area(:stairs))
    :doorway => :grip(:new_doorway)
    :walkway => :grip(:new_walkway)
    :seam => :grip(:new_seam)
  }
}

fn begin(found: Target, from: Point) -> Press {
  match found {
    :grip(grip) => :editing(Gesture { base: job.saved_plan, grip, from })
    :seam(handle) => {
      gesture = handle.take_hold(job.saved_plan, from) catch refusal {
        job.refuse(refusal)
        return :given_up
      }

      :editing(gesture else return :panning(none))
    }
    :tap_only(part) => :panning(part)
    :fork(fork) => :waiting(fork, from)
  }
}

pub fn move(event: PointerEvent) {
  point = camera.point_under(event)
  if @pointers.count() == 0 {
    job.light(job.estimate.cutting.pieces.find_where(piece => covers(piece.region, point)))
  }

  motion = @pointers.move(event)
  if motion is not none and @held is :waiting(fork, from) {
    @held = begin(fork.dragged(from, point), from)
  }

  match @held {
    :editing(gesture) => if motion is not none or starts_early(gesture, point) {
      follow(gesture, point)
    }
    :panning(_) => if motion is some(found) { camera.follow(found) }
    :waiting(_, _) | :given_up => {}
  }
}

// Whether the gesture follows a pointer that has moved too little to count as a drag otherwise.
fn starts_early(gesture: Gesture, to: Point) -> Bool {
  least = doorway_press.early_start(gesture) else return false
  distance = F64(to.distance_to(gesture.from)) / camera.pixel
  @pointers.count() == 1 and (distance >= least or job.draft is not none)
}

// Where a drag is refused, the draft stays at the last place that was allowed.
fn follow(gesture: Gesture, to: Point) {
  job.light(none)
  {
    edited = gesture.drag(to)
    job.check_limit(edited.plan)
    job.preview(edited)
  } catch problem {
    @obstacle = Obstacle { refusal: problem, outline: gesture.outline(to) }
    return
  }

  @obstacle = none
}

pub fn lift(event: PointerEvent) {
  is_tap = @pointers.lift(event)
  match @held {
    :editing(gesture) => finish(copy gesture, is_tap and job.draft is none)
    :panning(tapped) => if is_tap { job.select(tapped) }
    :waiting(fork, _) => if is_tap { job.select(fork.tapped) }
    :given_up => {}
  }
}

fn finish(gesture: Gesture, is_tap: Bool) {
  (draft, blocked) = (copy job.draft, copy @obstacle)
  give_up()
  edited = if is_tap {
    some(gesture.tap() catch problem { return job.refuse(problem) })
  } else {
    draft
  }

  // A room can stop short of its neighbor, but there's nothing to see where the pieces run out.
  // Nor should it be left with a wall where it was meant to join another.
  if blocked is some(found)
      and (edited is none or found.refusal is :too_many_pieces | :piles_differ(_, _, _, _)) {
    return job.refuse(found.refusal)
  }

  job.commit(edited else return) catch problem { return job.refuse(problem) }
  if not @tool.stays_in_hand() { @tool = :select }
}

// This stands in for a tap, for someone with only a keyboard or a screen reader.
fn tap(target: Target, at: Point) {
  if begin(target, at) is :editing(gesture) { finish(gesture, true) }
}

// A forced seam is pinned near the point, as a tap there would pin it.
pub fn select_seam(handle: SeamHandle, near: Point) {
  if handle.part() is some(part) { job.select(part) } else { tap(:seam(handle), near) }
}

// A tap can't draw a walkway, so that gets a short drag to the east.
pub fn use_tool_in_middle() {
  middle = camera.middle_point()
  if @tool != :walkway { return tap(target_for(@tool, none) else return, middle) }
  end = middle.plus(Point { x: 10 * job.saved_plan.units.usual().grid, y: 0 })
  gesture = Gesture { base: job.saved_plan, grip: :new_walkway, from: middle }
  job.commit(gesture.drag(end)) catch problem { job.refuse(problem) }
}

pub fn cancel(event: PointerEvent) {
  @pointers.cancel(event)
  give_up()
}

// Ends any drag, and leaves the plan as it was before it.
pub fn give_up() {
  (@held, @obstacle) = (:given_up, none)
  job.preview(none)
}
