// Whether a field takes the length that's typed in it, and if not, why.
import ../rules/parts { max_riser, max_side, min_side }
import ../rules/pattern { max_repeat }
import ../rules/plan { max_roll_width, max_trim, min_roll_width }
import ../rules/units { BareNumber, Units }

// What a field measures. A seam's distance can be up to the width of the area that it's in.
pub type Dimension = side | riser | roll_width | trim | repeat | distance(area_width: Int)

pub type Mistake =
  | unreadable
  | out_of_range(least: Int, most: Int)
  | repeat_not_whole
  | rounds_to_zero(BareNumber)

// A length is rounded to whole inches or centimeters, unless it's a repeat, which would then drift.
pub fn Dimension.read(self, typed: Str, units: Units) -> Int {
  length = match units.read_length(typed, bare: @bare_number()) {
    :length(found) => found
    :fraction if self == :repeat => fail Mistake.repeat_not_whole
    :fraction | :unreadable => fail Mistake.unreadable
  }

  (least, most) = @range(units)
  if not least <= length.nearest <= most { fail Mistake.out_of_range(least, most) }
  if self == :repeat and not length.is_whole { fail Mistake.repeat_not_whole }

  // Zero means no trim or no pattern, so it's only taken when it's meant.
  if length.nearest == 0 and not length.is_zero { fail Mistake.rounds_to_zero(@bare_number()) }
  length.nearest
}

fn Dimension.range(self, units: Units) -> (Int, Int) {
  match self {
    :side => (min_side, max_side)
    :riser => (1, max_riser)
    :roll_width => (min_roll_width, max_roll_width)
    :trim => (0, max_trim)
    :repeat => (0, max_repeat(units))
    :distance(area_width) => (1, area_width)
  }
}

fn Dimension.bare_number(self) -> BareNumber {
  if self is :riser | :trim | :repeat { :small } else { :large }
}
