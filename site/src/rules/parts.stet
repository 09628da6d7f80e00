// The things that an estimator draws.
import json { Json }
import ./geometry { Axis, Direction, Point, Rect }

pub const max_coordinate = 10_000
pub const min_side = 2
pub const max_side = 2400
pub const min_tread = 4
pub const max_steps = 30
pub const max_riser = 30
pub const max_name_size = 120

pub type Place = Point
  where -max_coordinate <= it.x <= max_coordinate and -max_coordinate <= it.y <= max_coordinate

pub type Name = Text where 1 <= it.size <= max_name_size
pub type StepCount = Int where 1 <= it <= max_steps
pub type Riser = Int where 1 <= it <= max_riser

pub data Flight { steps: StepCount, riser: Riser, down: Direction }
pub type Kind = room | closet | doorway | stairs(Flight)

// A rectangle of floor. Areas that touch are open to each other, and a gap between them is a wall.
pub data Area {
  name: Name,
  kind: Kind,
  rect: Rect,
  // With none, it runs as the plan does. A doorway runs as the floor that it's joined to.
  pile: Direction? = none,
} where flaw_in(kind, rect) is none and (kind != :doorway or pile is none)

// Holds a seam that the estimator has drawn, which runs both ways from `at` until something stops
// it.
pub data Pin { axis: Axis, at: Place }

// One straight leg of a busy route.
pub data Walkway { from: Place, to: Place }

pub Flight is Json
pub Kind is Json
pub Area is Json
pub Pin is Json
pub Walkway is Json

pub type Refusal =
  | off_the_sheet
  | too_small
  | too_large
  | shallow_steps
  | overlap(with_name: Text)
  | opens_into(name: Text)
  | plan_full
  | too_many_pieces
  | no_floor
  | no_wall
  | no_length
  | no_name
  | repeat_out_of_range
  | repeat_not_whole(is_half_drop: Bool)
  | drop_without_repeats
  | odd_drop
  | roll_too_narrow(least_width: Int)
  | piles_differ(name: Text, pile: Direction, other_name: Text, other_pile: Direction)
  | doorway_with_pile
  | unknown_pile(name: Text)

// The sheet of paper that a plan is drawn on.
pub const sheet = Rect {
  left: -max_coordinate,
  top: -max_coordinate,
  right: max_coordinate,
  bottom: max_coordinate,
}

fn flaw_in(kind: Kind, rect: Rect) -> Refusal? {
  if not sheet.holds(rect) { return :off_the_sheet }
  if rect.right <= rect.left or rect.bottom <= rect.top { return :too_small }
  if min(rect.width(), rect.height()) < min_side { return :too_small }
  if max(rect.width(), rect.height()) > max_side { return :too_large }
  if kind is :stairs(flight) and rect.along(flight.down.axis).length() < flight.steps * min_tread {
    return :shallow_steps
  }

  none
}

pub fn Area.new(name: Name, kind: Kind, rect: Rect, pile: Direction? = none) -> Area {
  if flaw_in(kind, rect) is some(flaw) { fail flaw }
  if kind == :doorway and pile is not none { fail Refusal.doorway_with_pile }
  Area { name, kind, rect, pile }
}

// It's 0 for anything but stairs.
pub fn Area.riser(self) -> Int { @flight()?.riser else 0 }

pub fn Area.flight(self) -> Flight? {
  if @kind is :stairs(flight) { flight } else { none }
}
