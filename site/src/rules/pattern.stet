// The carpet's pattern, which repeats along and across the roll.
import json { Json }
import ./geometry { Point }
import ./parts { Refusal }
import ./units { Units }

// Zero means that the carpet doesn't vary that way. A plan in inches has a lower limit.
pub type Repeat = Int where 0 <= it <= 200

pub data Pattern {
  along: Repeat = 0,
  across: Repeat = 0,
  // Each repeat across also moves the pattern half a repeat along.
  is_half_drop: Bool = false,
} where not is_half_drop or (along > 0 and across > 0 and along % 2 == 0)

pub Pattern is Json

pub const plain = Pattern {}

pub fn max_repeat(units: Units) -> Repeat {
  if units == :imperial { 72 } else { 200 }
}

pub fn Pattern.new(along: Repeat, across: Repeat, is_half_drop: Bool) -> Pattern {
  if is_half_drop and (along == 0 or across == 0) { fail Refusal.drop_without_repeats }
  if is_half_drop and along % 2 == 1 { fail Refusal.odd_drop }
  Pattern { along, across, is_half_drop }
}

pub fn Pattern.is_plain(self) -> Bool { @along == 0 and @across == 0 }

// How far a place is past the last whole repeat.
pub fn past_repeat(at: Int, repeat: Repeat) -> Int {
  claim 0 <= result < max(repeat, 1)

  if repeat == 0 { 0 } else { at.floor_mod(repeat) }
}

// The pattern looks the same after a move of this many repeats along the roll and across it.
pub spec fn is_move_of(pattern: Pattern, move: Point, along: Int, across: Int) -> Bool {
  drop = if pattern.is_half_drop { pattern.along / 2 } else { 0 }
  (pattern.across == 0 or move.y == across * pattern.across)
    and (pattern.along == 0 or move.x == along * pattern.along + across * drop)
}

// The first row from `y` down that has places which look like `like`.
pub fn Pattern.next_row(self, like: Point, y: Int) -> Int { y + past_repeat(like.y - y, @across) }

// In such a row, the first of those places from `from` onward.
pub fn Pattern.next_in_row(self, like: Point, from: Point) -> Point {
  drop = if @is_half_drop { (from.y - like.y).floor_div(@across) * (@along / 2) } else { 0 }
  Point { ..from, x: from.x + past_repeat(like.x + drop - from.x, @along) }
}

pub fn Pattern.are_alike(self, a: Point, b: Point) -> Bool {
  @next_row(a, b.y) == b.y and @next_in_row(a, b) == b
}
