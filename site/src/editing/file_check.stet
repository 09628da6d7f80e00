// A file whose pattern or piles break a rule can't be read as a plan. This reads just its carpet,
// to say why.
import json { Json }
import ../rules/geometry { Direction, Rect }
import ../rules/parts { Area, Kind, Name, Refusal }
import ../rules/pattern { Pattern, Repeat, max_repeat }
import ../rules/piles { check_piles }
import ../rules/plan { RollWidth, Trim, check_width, max_parts }
import ../rules/units { Units }

pub data FiledCarpet {
  units: Units,
  roll_width: RollWidth,
  trim: Trim,
  pile: Direction,
  areas: List<FiledArea>,
  pattern: FiledPattern = FiledPattern {},
}

pub data FiledArea { name: Name, kind: Kind, rect: Rect, pile: Text? = none }
pub data FiledPattern { along: F64 = 0.0, across: F64 = 0.0, is_half_drop: Bool = false }

pub FiledCarpet is Json
pub FiledArea is Json
pub FiledPattern is Json

pub fn FiledCarpet.check(self) {
  pattern = Pattern(@repeat(@pattern.along), @repeat(@pattern.across), @pattern.is_half_drop)
  areas = @areas.map(filed => filed.area())
  check_width(@roll_width, pattern, @trim, areas)

  // Comparing each area with every other would stall on a file of thousands.
  if areas.size > max_parts { fail Refusal.plan_full }
  check_piles(areas, @pile)
}

fn FiledArea.area(self) -> Area {
  word = @pile else return Area(@name, @kind, @rect)
  pile = Direction.from_name(word) else fail Refusal.unknown_pile(@name)
  Area(@name, @kind, @rect, pile: pile)
}

fn FiledCarpet.repeat(self, length: F64) -> Repeat {
  if not 0.0 <= length <= F64(max_repeat(@units)) { fail Refusal.repeat_out_of_range }
  if length != length.round() { fail Refusal.repeat_not_whole(@pattern.is_half_drop) }
  length.to_int() else panic("a repeat is a small number")
}
