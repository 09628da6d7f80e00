// Turns presses on the board into edits, or into panning and zooming.
import extra/gestures
import ../editing/gesture { Gesture, Grip }
import ../editing/seam_edits
import ../rules/geometry { Line, Point }
import ../rules/parts { Refusal }
import ../rules/pieces { covers }
import ./camera
import ./job

// A seam that the roll forces has no pin until someone takes hold of it.
pub type Target = grip(Grip) | forced_seam(Line)

var pointers = gestures.Pointers.new()

// A shape notes itself here as a press bubbles past it to the board.
var target: Target? = none

// A press either edits, pans, or has been given up and does nothing more.
type Press = editing(Gesture) | panning | given_up
var held = Press.given_up

// Why the drag can't follow the pointer just now.
pub var refusal: Refusal? = none

pub fn aim(at: Target) { @target = at }

pub fn press(event: PointerEvent) {
  aimed_at = @target.take()
  @pointers.press(event)
  give_up()
  @held = :panning
  if @pointers.count() != 1 or event.button != 0 { return }
  found = aimed_at else return
  @held =
    :editing(begin(found, camera.point_under(event)) catch problem { return job.refuse(problem) })
}

fn begin(found: Target, from: Point) -> Gesture {
  var base = job.saved_plan
  match found {
    :grip(grip) => Gesture { base, grip, from }
    :forced_seam(line) => {
      base.add_pin(seam_edits.pin_on(line, from))
      grip = Grip.part(:pin(base.pins.size - 1))
      Gesture { base, grip, from }
    }
  }
}

pub fn move(event: PointerEvent) {
  point = camera.point_under(event)
  if @pointers.count() == 0 {
    job.light(job.estimate.cutting.pieces.find_where(piece => covers(piece.region, point)))
  }

  motion = @pointers.move(event) else return
  match @held {
    :editing(gesture) => follow(gesture, point)
    :panning => camera.follow(motion)
    :given_up => {}
  }
}

// Where a drag is refused, the draft stays at the last place that was allowed.
fn follow(gesture: Gesture, to: Point) {
  job.light(none)
  job.preview(gesture.drag(to) catch problem {
    @refusal = problem
    return
  })

  @refusal = none
}

pub fn lift(event: PointerEvent) {
  is_tap = @pointers.lift(event)
  match @held {
    :editing(gesture) => finish(copy gesture, is_tap)
    :panning => if is_tap { job.select(none) }
    :given_up => {}
  }
}

fn finish(gesture: Gesture, is_tap: Bool) {
  if is_tap {
    job.commit(gesture.tap())
  } else if job.draft is some(draft) {
    job.commit(copy draft)
  } else if @refusal is some(problem) {
    job.refuse(problem)
  }

  give_up()
}

pub fn cancel(event: PointerEvent) {
  @pointers.cancel(event)
  give_up()
}

// Ends any drag, and leaves the plan as it was before it.
pub fn give_up() {
  (@held, @refusal) = (:given_up, none)
  job.preview(none)
}
