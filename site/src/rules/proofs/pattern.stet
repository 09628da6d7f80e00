part of pattern

// Two places that look like a third look like each other.
pub proof fn likeness_carries(pattern: Pattern, x1: Int, y1: Int, x2: Int, y2: Int) {
  require is_whole_repeats(pattern, x1, y1) and is_whole_repeats(pattern, x2, y2)
  claim is_whole_repeats(pattern, x1 - x2, y1 - y2)

  prove every one: Repeats {
    every other: Repeats {
      if is_move_of(pattern, x1, y1, one) and is_move_of(pattern, x2, y2, other) {
        is_whole_repeats(pattern, x1 - x2, y1 - y2)
      }
    }
  } by {
    is_a_repeat(pattern, x1 - x2, y1 - y2, Repeats {
      along: one.along - other.along,
      across: one.across - other.across,
    })
  }
}

proof fn is_a_repeat(pattern: Pattern, x: Int, y: Int, repeats: Repeats) {
  require is_move_of(pattern, x, y, repeats)
  claim is_whole_repeats(pattern, x, y)
}

proof fn divides_evenly(pattern: Pattern, x: Int, y: Int) {
  spec across = y.floor_div(max(pattern.across, 1))
  spec rest = x - (if pattern.is_half_drop { across * (pattern.along / 2) } else { 0 })
  spec is_even = is_multiple(y, pattern.across) and is_multiple(rest, pattern.along)
  claim if is_even { is_whole_repeats(pattern, x, y) }

  if is_even {
    is_a_repeat(pattern, x, y, Repeats { along: rest.floor_div(max(pattern.along, 1)), across })
  }
}
