// An area can have a pile of its own, but floor that's joined has to run one way. Otherwise the
// pieces on the two sides of some seam would differ.
import ./geometry { Direction }
import ./parts { Area, Refusal }

// Carpet is tucked in round stairs, so they have no seam with what they touch.
pub fn are_joined(a: Area, b: Area) -> Bool {
  a.flight() is none and b.flight() is none and a.rect.touches(b.rect)
}

// For each area, the one whose choice of pile it goes by. That's itself, unless it's a doorway that
// leads to an area with a pile of its own, perhaps through other doorways.
pub fn leaders_of(areas: [Area]) -> List<Size> {
  var leaders = List.filled_by(areas.size, at => Size(at))
  var waiting = leaders.filter(at => areas[at].pile is not none)
  while waiting.pop() is some(from) {
    for at, area in areas {
      if area.kind == :doorway and leaders[at] == at and are_joined(areas[from], area) {
        leaders[at] = leaders[from]
        waiting.push(at)
      }
    }
  }

  leaders
}

pub fn own_piles(areas: [Area]) -> List<Direction?> {
  leaders_of(areas).map(leader => areas[leader].pile)
}

// Names two areas that are joined and would run different ways, if the plan had this pile.
pub fn clash_in(areas: [Area], pile: Direction) -> Refusal? {
  leaders = leaders_of(areas)
  for at, area in areas {
    own = areas[leaders[at]].pile else continue
    for other, leader in leaders {
      theirs = areas[leader].pile else pile
      if theirs != own and are_joined(area, areas[other]) {
        return :piles_differ(areas[leaders[at]].name, own, areas[leader].name, theirs)
      }
    }
  }

  none
}

pub fn check_piles(areas: [Area], pile: Direction) {
  if clash_in(areas, pile) is some(clash) { fail clash }
}
