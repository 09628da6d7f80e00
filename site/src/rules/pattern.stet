// The carpet's pattern, which repeats along and across the roll.
import json { Json }
import ./geometry { Point }
import ./parts { Refusal }
import ./units { Units }

part proofs/pattern

// Zero means that the carpet doesn't vary that way. A plan in inches has a lower limit.
pub type Repeat = Int where 0 <= it <= 200

pub data Pattern {
  along: Repeat = 0,
  across: Repeat = 0,
  // Each repeat across also moves the pattern half a repeat along.
  is_half_drop: Bool = false,
} where not is_half_drop or (along > 0 and across > 0 and along % 2 == 0)

pub Pattern is Json

pub const plain = Pattern {}

pub fn max_repeat(units: Units) -> Repeat {
  if units == :imperial { 72 } else { 200 }
}

pub fn Pattern.new(along: Repeat, across: Repeat, is_half_drop: Bool) -> Pattern {
  if is_half_drop and (along == 0 or across == 0) { fail Refusal.drop_without_repeats }
  if is_half_drop and along % 2 == 1 { fail Refusal.odd_drop }
  Pattern { along, across, is_half_drop }
}

pub fn Pattern.is_plain(self) -> Bool { @along == 0 and @across == 0 }

// How far a place is past the last whole repeat.
pub fn past_repeat(at: Int, repeat: Repeat) -> Int {
  claim 0 <= result < max(repeat, 1)

  if repeat == 0 { 0 } else { at.floor_mod(repeat) }
}

spec data Repeats { along: Int, across: Int }

// Two places on the roll look alike if they're this far apart, along it and across it.
pub spec fn is_whole_repeats(pattern: Pattern, x: Int, y: Int) -> Bool {
  opaque

  any repeats: Repeats { is_move_of(pattern, x, y, repeats) }
}

spec fn is_move_of(pattern: Pattern, x: Int, y: Int, repeats: Repeats) -> Bool {
  drop = if pattern.is_half_drop { pattern.along / 2 } else { 0 }
  (pattern.across == 0 or y == repeats.across * pattern.across)
    and (pattern.along == 0 or x == repeats.along * pattern.along + repeats.across * drop)
}

spec fn is_multiple(length: Int, repeat: Int) -> Bool {
  repeat == 0 or length.floor_mod(repeat) == 0
}

// The first row from `y` down that has places which look like `like`.
pub fn Pattern.next_row(self, like: Point, y: Int) -> Int {
  claim result >= y and is_multiple(result - like.y, @across)

  y + past_repeat(like.y - y, @across)
}

// In such a row, the first of those places from `from` onward.
pub fn Pattern.next_in_row(self, like: Point, from: Point) -> Point {
  claim result.y == from.y and result.x >= from.x
  claim if is_multiple(from.y - like.y, @across) {
    is_whole_repeats(self, result.x - like.x, result.y - like.y)
  }

  drop = if @is_half_drop { (from.y - like.y).floor_div(@across) * (@along / 2) } else { 0 }
  x = from.x + past_repeat(like.x + drop - from.x, @along)
  proof divides_evenly(self, x - like.x, from.y - like.y)
  Point { ..from, x }
}

pub fn Pattern.are_alike(self, a: Point, b: Point) -> Bool {
  claim if result { is_whole_repeats(self, b.x - a.x, b.y - a.y) }

  @next_row(a, b.y) == b.y and @next_in_row(a, b) == b
}
