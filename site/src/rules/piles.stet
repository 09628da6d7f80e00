// An area can have a pile of its own, but floor that's joined has to run one way. Otherwise the
// pieces on the two sides of some seam would differ.
//
// Two functions walk joined floor, and neither can do the other's job. `leaders_of` finds the pile
// that each doorway has now. It stops at every room, so that a clash is seen where two rooms
// differ, and those two can be named. `floor_joined_to` finds the areas that a new choice has to
// reach, so it goes on through rooms, whatever piles they have.
import ./geometry { Direction }
import ./parts { Area, Refusal }

part proofs/piles

// Carpet is tucked in round stairs, so they have no seam with what they touch.
pub fn are_joined(a: Area, b: Area) -> Bool {
  a.flight() is none and b.flight() is none and a.rect.touches(b.rect)
}

// With each area running as listed, all but the doorways run as was chosen, and no join shows.
pub spec fn is_a_lay(areas: [Area], pile: Direction, ways: [Direction]) -> Bool {
  match_at_joins(areas, ways)
    and every at, area in areas { area.kind == :doorway or ways[at] == (area.pile else pile) }
}

spec fn match_at_joins(areas: [Area], ways: [Direction]) -> Bool {
  ways.size == areas.size and every i, a in areas {
    every j, b in areas {
      if are_joined(a, b) { ways[i] == ways[j] }
    }
  }
}

// For each area, the one whose choice of pile it goes by. That's itself, unless it's a doorway that
// leads to an area with a pile of its own, perhaps through other doorways.
pub fn leaders_of(areas: [Area]) -> List<Size> {
  claim result.size == areas.size and every at in 0..areas.size { is_led(areas, result, at) }
  claim every at, leader in result { areas[leader].pile is none or has_spread(areas, result, at) }
  claim never panics
  claim terminates

  var leaders = List.filled_by(areas.size, at => Size(at))
  var left = copy leaders
  while left.find_where(at => areas[leaders[at]].pile is not none) is some(found) {
    invariant leaders.size == areas.size and every i in 0..areas.size { is_led(areas, leaders, i) }
    invariant every i in left { i < areas.size }
    invariant every i in 0..areas.size { left.has(i) or has_spread(areas, leaders, i) }
    decreases left.size

    from = left.remove(found)
    for at, area in areas {
      invariant leaders.size == areas.size
        and every i in 0..areas.size { is_led(areas, leaders, i) }
      invariant areas[leaders[from]].pile is not none
      invariant every i in 0..areas.size {
        i == from or left.has(i) or has_spread(areas, leaders, i)
      }

      invariant every i in 0..at {
        if areas[i].kind == :doorway and are_joined(areas[from], areas[i]) { leaders[i] != i }
      }

      if area.kind == :doorway and leaders[at] == at and are_joined(areas[from], area) {
        leaders[at] = leaders[from]
      }
    }
  }

  leaders
}

pub fn own_piles(areas: [Area]) -> List<Direction?> {
  claim result.size == areas.size
  claim every at, area in areas { area.kind == :doorway or result[at] == area.pile }
  claim every own in result {
    any area in areas { area.pile == own }
  }

  leaders_of(areas).map(leader => areas[leader].pile)
}

// Names two areas that are joined and would run different ways, if the plan had this pile.
pub fn clash_in(areas: [Area], pile: Direction) -> Refusal? {
  claim if result is none {
    is_a_lay(areas, pile, own_piles(areas).map(own => own else pile))
  }

  // Nothing is refused that could be laid, whichever way its doorways ran.
  claim every ways: List<Direction> {
    if is_a_lay(areas, pile, ways) { result is none }
  }

  leaders = leaders_of(areas)
  for at, area in areas {
    invariant every i in 0..at {
      every j in 0..areas.size { is_followed(areas, pile, leaders, i, j) }
    }

    own = areas[leaders[at]].pile else continue
    for other, leader in leaders {
      invariant every j in 0..other { is_followed(areas, pile, leaders, at, j) }

      theirs = areas[leader].pile else pile
      if theirs != own and are_joined(area, areas[other]) {
        return :piles_differ(areas[leaders[at]].name, own, areas[leader].name, theirs)
      }
    }
  }

  prove every i in 0..areas.size {
    every j in 0..areas.size {
      are_joined(areas[i], areas[j]) == are_joined(areas[j], areas[i])
    }
  }

  none
}

pub fn check_piles(areas: [Area], pile: Direction) {
  if clash_in(areas, pile) is some(clash) { fail clash }
}

// For each area, whether it can be walked to from this one without using stairs.
pub fn floor_joined_to(areas: [Area], start: Size) -> List<Bool> {
  require start < areas.size
  claim result.size == areas.size and result[start]

  // It misses no area that's joined, and takes in none that could run another way.
  claim every i, a in areas {
    every j, b in areas {
      if result[i] and are_joined(a, b) { result[j] }
    }
  }

  claim every at in 0..areas.size { not result[at] or runs_with(areas, at, start) }

  var is_joined = List.filled(areas.size, false), waiting: List<Size> = [start]
  is_joined[start] = true
  while waiting.pop() is some(from) {
    invariant every i in waiting { i < areas.size and is_joined[i] }

    for at, area in areas {
      invariant every i in 0..areas.size {
        i == from or waiting.has(i) or is_passed_on(areas, is_joined, i)
      }

      if not is_joined[at] and are_joined(areas[from], area) {
        is_joined[at] = true
        waiting.push(at)
      }
    }
  }

  is_joined
}

// However the floor is laid, if no join shows, these two run the same way.
spec fn runs_with(areas: [Area], one: Int, other: Int) -> Bool {
  require 0 <= one < areas.size and 0 <= other < areas.size

  every ways: List<Direction> {
    if match_at_joins(areas, ways) { ways[one] == ways[other] }
  }
}
