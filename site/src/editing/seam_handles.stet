// How a seam is taken hold of, whether by its line, by its tag or by its row in a list.
import ../rules/estimate { Estimate }
import ../rules/geometry { Line, Point }
import ../rules/parts { Pin }
import ../rules/plan { Part, Plan }
import ../rules/runs
import ../rules/seams { Seam }
import ./gesture { Gesture }
import ./seam_edits

pub type SeamHandle = pinned(index: Size, pin: Pin, line: Line) | forced(line: Line)

// It's none if the seam's pin isn't in this plan.
pub fn SeamHandle.of(plan: Plan, seam: Seam) -> SeamHandle? {
  index = seam.pin else return :forced(seam.line)
  :pinned(index, try plan.pins.get(index), seam.line)
}

// Every pin has one, along its whole run, even if it divides nothing.
pub fn pinned_handles(plan: Plan) -> List<SeamHandle> {
  lines = runs.pinned_runs(plan)
  List.filled_by(lines.size, index => SeamHandle.pinned(index, plan.pins[index], lines[index]))
}

pub fn forced_handles(estimate: Estimate) -> List<SeamHandle> {
  estimate.seams.filter(seam => seam.pin is none).map(seam => SeamHandle.forced(seam.line))
}

pub fn SeamHandle.line(self) -> Line {
  match self {
    :pinned(_, _, line) | :forced(line) => line
  }
}

// A forced seam is no part of the plan, so it can't be selected until it's pinned.
pub fn SeamHandle.part(self) -> Part? {
  if self is :pinned(index, _, _) { :pin(index) } else { none }
}

pub fn SeamHandle.is_selected(self, selection: Part?) -> Bool {
  selection is not none and selection == @part()
}

// Begins a drag of the seam, and pins it first if it's forced. This is none if its pin has gone.
pub fn SeamHandle.take_hold(self, take base: Plan, from: Point) -> Gesture? {
  index = match self {
    // The press may have just ended an entry in a field, which can remove a pin and renumber the
    // rest. So a pin is looked up now, and its drawn position in the list isn't trusted.
    :pinned(_, pin, _) => try base.pins.find_last_where(other => other == pin)
    :forced(line) => {
      base.add_pin(seam_edits.pin_on(line, from))
      base.pins.size - 1
    }
  }

  Gesture { base, grip: :part(:pin(index)), from }
}
