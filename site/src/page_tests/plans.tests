// The plans that page tests in several files start from.
import ../rules/sketches { pin, plan_of, room, walkway }

pub const rooms_and_a_seam =
  plan_of([room(0, 0, 120, 120), room(126, 0, 120, 240)], pins: [pin(:vertical, 156, 60)])

pub const wide_den = plan_of([room(0, 0, 180, 240)])

// With their trim, the room's strips are 144 and 48 wide, and 246 long. The hall is 72 by 126.
pub const wide_room_and_hall = plan_of([room(0, 0, 180, 240), room(216, 0, 66, 120)])

pub const separate_rooms =
  plan_of([room(0, 0, 120, 120), room(180, 0, 120, 240)], pins: [pin(:vertical, 30, 60)])

// The route comes in at the east door, and stops 6 feet short of the west wall.
pub const walked_suite = plan_of(
  [room(0, 0, 180, 120), room(180, 48, 6, 24, kind: :doorway), room(186, 0, 60, 120)],
  pins: [pin(:vertical, 183, 60)],
  walkways: [walkway(220, 60, 72, 60)],
)

// The L is 126 by 206 with its trim, and has a notch of 70 by 100. The closet is 66 by 56.
pub const ell_and_closet =
  plan_of([room(0, 0, 120, 100), room(0, 100, 50, 100), room(200, 0, 60, 50)])
