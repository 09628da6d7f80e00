// The plans that page tests in several files start from.
import ../rules/sketches { pin, plan_of, room }

pub const rooms_and_a_seam =
  plan_of([room(0, 0, 120, 120), room(126, 0, 120, 240)], pins: [pin(:vertical, 156, 60)])

pub const wide_den = plan_of([room(0, 0, 180, 240)])
