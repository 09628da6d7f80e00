// What the job would take with one seam in each of the places that it could slide to.
import ../rules/estimate { Estimate }
import ../rules/geometry { Span }
import ../rules/plan { Plan }
import ./seam_edits

const most_even_places = 32

// The figures are for the whole job, since moving one seam can force another.
pub data Spot { at: Int, length: Int, busy_length: Int, seam_length: Int }

pub fn Spot.of(estimate: Estimate, at: Int) -> Spot {
  Spot {
    at,
    length: estimate.length(),
    busy_length: estimate.busy_length(),
    seam_length: estimate.seam_length(),
  }
}

// The seam is parked at one end of its leeway. So a survey stays equal while the seam slides, and
// needn't be done again.
pub data Survey { plan: Plan, pin: Size, leeway: Span }

pub fn Survey.of(take plan: Plan, pin: Size) -> Survey? {
  if pin >= plan.pins.size { return none }
  leeway = seam_edits.leeway(plan, pin)
  seam_edits.move_seam_to(edit plan, pin, leeway.from + 1) catch _ { return none }
  Survey { plan, pin, leeway }
}

// Even steps and the seam's natural places, in order, but none that would leave a sliver.
pub fn Survey.places(self) -> List<Int> {
  grid = @plan.units.usual().grid
  step = grid * max(@leeway.length().ceil_div(grid * most_even_places), 1)
  even = List.filled_by(@leeway.length() / step + 1, count => @leeway.from + count * step)
  all = even + seam_edits.natural_places(@plan, @pin)
  var places = all.filter(at => @leeway.from + grid <= at <= @leeway.to - grid).sorted()
  places.dedup()
  places
}

pub fn Survey.spot(self, at: Int) -> Spot {
  var moved = copy @plan
  seam_edits.move_seam_to(edit moved, @pin, at) catch _ {
    panic("there's floor all through a leeway")
  }

  Spot.of(Estimate.of(moved), at)
}

pub table Goal  | label: Str {
  least_carpet  | "Least carpet"
  least_traffic | "Least traffic"
}

// Of spots that are as good as each other, the nearest wins, so a seam never moves for nothing.
pub fn best(goal: Goal, current: Spot, spots: [Spot]) -> Spot {
  found = ([current] + spots).min_by(spot => {
    (first, second) = if goal == :least_carpet {
      (spot.length, spot.busy_length)
    } else {
      (spot.busy_length, spot.length)
    }

    (first, second, spot.seam_length, (spot.at - current.at).abs())
  })

  found else current
}
