part of piles

// The area leads itself, or is a doorway that has to run as its leader does.
spec fn is_led(areas: [Area], leaders: [Size], at: Int) -> Bool {
  require 0 <= at < areas.size == leaders.size

  leader = leaders[at]
  if leader == at { return true }
  leader < areas.size
    and areas[at].kind == :doorway
    and areas[leader].pile is not none
    and every ways: List<Direction> {
      if match_at_joins(areas, ways) { ways[at] == ways[leader] }
    }
}

// The area goes by some area's own pile, and so does each doorway that it's joined to.
spec fn has_spread(areas: [Area], leaders: [Size], at: Int) -> Bool {
  require 0 <= at < areas.size == leaders.size

  areas.get(leaders[at])?.pile is not none and every other, area in areas {
    if area.kind == :doorway and are_joined(areas[at], area) { leaders[other] != other }
  }
}

// If the first area goes by some area's own pile and is joined to the second, that runs the same
// way.
spec fn is_followed(
  areas: [Area],
  pile: Direction,
  leaders: [Size],
  first: Int,
  second: Int,
) -> Bool {
  own = areas[leaders[first]].pile else return true
  not are_joined(areas[first], areas[second]) or own == (areas[leaders[second]].pile else pile)
}

// The rest could still be laid as they were.
pub proof fn removal_makes_no_clash(areas: [Area], pile: Direction, index: Size) {
  require index < areas.size and clash_in(areas, pile) is none
  claim clash_in(areas[..index] + areas[index + 1..], pile) is none

  ways = own_piles(areas).map(own => own else pile)
  prove is_a_lay(areas[..index] + areas[index + 1..], pile, ways[..index] + ways[index + 1..])
}

// If the area is marked, so is each one that it's joined to.
spec fn is_passed_on(areas: [Area], marks: [Bool], at: Int) -> Bool {
  require 0 <= at < areas.size == marks.size

  every other, area in areas {
    if marks[at] and are_joined(areas[at], area) { marks[other] }
  }
}

// The marked floor can be laid its new way, and the rest as it was.
pub proof fn turning_makes_no_clash(
  areas: [Area],
  turned: [Area],
  pile: Direction,
  marks: [Bool],
  choice: Direction?,
) {
  require clash_in(areas, pile) is none and marks.size == areas.size and turned.size == areas.size
  require every i, a in areas {
    every j, b in areas {
      if marks[i] and are_joined(a, b) { marks[j] }
    }
  }

  require every at, area in areas {
    turned[at].rect == area.rect
      and turned[at].kind == area.kind
      and (area.kind == :doorway or turned[at].pile == if marks[at] { choice } else { area.pile })
  }

  claim clash_in(turned, pile) is none

  before = own_piles(areas).map(own => own else pile)
  ways = range_list(0, areas.size).map(at => if marks[at] { choice else pile } else { before[at] })
  prove every i in 0..areas.size {
    every j in 0..areas.size {
      are_joined(turned[i], turned[j]) == are_joined(areas[i], areas[j])
        and are_joined(areas[i], areas[j]) == are_joined(areas[j], areas[i])
    }
  }

  prove is_a_lay(turned, pile, ways)
}
