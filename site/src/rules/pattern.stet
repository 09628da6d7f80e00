// The carpet's pattern, which repeats along and across the roll.
import json { Json }
import ./parts { Refusal }
import ./units { Units }

// Zero means that the carpet doesn't vary that way. A plan in inches has a lower limit.
pub type Repeat = Int where 0 <= it <= 200

pub data Pattern {
  along: Repeat = 0,
  across: Repeat = 0,
  // Each repeat across also moves the pattern half a repeat along.
  is_half_drop: Bool = false,
} where not is_half_drop or (along > 0 and across > 0 and along % 2 == 0)

pub Pattern is Json

pub const plain = Pattern {}

pub fn max_repeat(units: Units) -> Repeat {
  if units == :imperial { 72 } else { 200 }
}

pub fn Pattern.new(along: Repeat, across: Repeat, is_half_drop: Bool) -> Pattern {
  if is_half_drop and (along == 0 or across == 0) { fail Refusal.drop_without_repeats }
  if is_half_drop and along % 2 == 1 { fail Refusal.odd_drop }
  Pattern { along, across, is_half_drop }
}

pub fn Pattern.is_plain(self) -> Bool { @along == 0 and @across == 0 }

// How far a place is past the last whole repeat.
pub fn past_repeat(at: Int, repeat: Repeat) -> Int {
  claim 0 <= result < max(repeat, 1)

  if repeat == 0 { 0 } else { at.floor_mod(repeat) }
}
