// The plans that page tests in several files start from.
import ../rules/sketches { pin, plan_of, room }

pub const rooms_and_a_seam =
  plan_of([room(0, 0, 120, 120), room(126, 0, 120, 240)], pins: [pin(:vertical, 156, 60)])

pub const wide_den = plan_of([room(0, 0, 180, 240)])

// With their trim, the room's strips are 144 and 48 wide, and 246 long. The hall is 72 by 126.
pub const wide_room_and_hall = plan_of([room(0, 0, 180, 240), room(216, 0, 66, 120)])

pub const separate_rooms =
  plan_of([room(0, 0, 120, 120), room(180, 0, 120, 240)], pins: [pin(:vertical, 30, 60)])
