// How a plan's lengths are written and read. A plan counts in whole inches or whole centimeters,
// and is never converted, so nothing is lost to rounding.
import json { Json }

pub type Units = imperial | metric
pub Units is Json

// The usual sizes of things, from which a new drawing starts.
pub data Usual {
  // The spacing of the grid that drawing snaps to, which is also the thickness of a wall.
  grid: Int,
  door: Int,
  tread: Int,
  riser: Int,
  walkway: Int,
  trim: Int,
  roll: Int,
  // The distance between the marks of a ruler: a foot, or half a meter.
  mark: Int,
}

pub fn Units.usual(self) -> Usual {
  match self {
    :imperial => Usual {
      grid: 6,
      door: 30,
      tread: 10,
      riser: 8,
      walkway: 30,
      trim: 3,
      roll: 144,
      mark: 12,
    }
    :metric => Usual {
      grid: 10,
      door: 80,
      tread: 25,
      riser: 19,
      walkway: 80,
      trim: 5,
      roll: 400,
      mark: 50,
    }
  }
}

pub fn Units.length_text(self, length: Int) -> Text {
  require length >= 0

  match self {
    :imperial if length < 12 => "{length}\""
    :imperial if length % 12 == 0 => "{length / 12}'"
    :imperial => "{length / 12}' {length % 12}\""
    :metric if length < 100 => "{length} cm"
    :metric => "{length / 100}.{(length % 100).zero_pad(2)} m"
  }
}

pub fn Units.small_name(self) -> Str {
  if self == :imperial { "inches" } else { "centimeters" }
}

pub fn Units.size_text(self, width: Int, length: Int) -> Text {
  "{@length_text(width)} × {@length_text(length)}"
}

// Carpet is sold by the square yard or meter. This rounds up to a tenth, so it's never short.
pub fn Units.area_text(self, area: Int) -> Text {
  (square, name) = if self == :imperial { (36 * 36, "yd²") } else { (100 * 100, "m²") }
  tenths = (area * 10).ceil_div(square)
  "{tenths / 10}.{tenths % 10} {name}"
}

// Whether a number that's typed by itself counts feet or meters, or else inches or centimeters.
pub type BareNumber = large | small

// A fraction, as in `4 1/2` or `4½`, isn't read, but it does show that the length isn't whole.
pub type Reading = length(TypedLength) | fraction | unreadable

// `nearest` is in whole inches or centimeters. The others are about the length before it's rounded.
pub data TypedLength { nearest: Int, is_whole: Bool, is_zero: Bool }

// Reads a length such as `12' 6"`, `12 6`, `12.5`, `150 in`, `3,8 m` or `380cm`.
pub fn Units.read_length(self, typed: Str, bare: BareNumber = :large) -> Reading {
  if typed.chars.any(char => char is '/' | '¼' | '½' | '¾') { return :fraction }
  exact = @read_unrounded(typed, bare) else return :unreadable
  nearest = exact.round().to_int() else return :unreadable

  // In floating point, 0.07 m is a hair over 7 cm, and a small enough number is 0.
  is_whole = (exact - exact.round()).abs() < 1e-9
  is_zero = not typed.bytes.any(digit => digit is '1'..='9')
  :length(TypedLength { nearest, is_whole, is_zero })
}

fn Units.read_unrounded(self, typed: Str, bare: BareNumber) -> F64? {
  large = if self == :imperial { 12.0 } else { 100.0 }
  match @words_of(typed) {
    [number] => try read_number(number) * (if bare == :large { large } else { 1.0 })
    [number, "large"] => try read_number(number) * large
    [number, "small"] => try read_number(number)
    [whole, rest]
        | [whole, "large", rest]
        | [whole, rest, "small"]
        | [whole, "large", rest, "small"] => {
      (try read_number(whole)) * large + (try read_second_part(rest))
    }
    else => none
  }
}

// Splits the text into numbers and units, with each unit spelled "large" or "small".
fn Units.words_of(self, typed: Str) -> List<Text> {
  var spaced = "", was_numeric = false
  for char in typed.lower_ascii().replace(",", ".").chars {
    is_numeric = char.is_digit() or char == '.'
    if is_numeric != was_numeric { spaced.push(' ') }
    spaced.push_char(char)
    was_numeric = is_numeric
  }

  spaced.words().list().map(word => @spelled_plainly(word))
}

fn Units.spelled_plainly(self, word: Str) -> Text {
  match (self, word) {
    (:imperial, "'" | "′" | "’" | "ft" | "feet" | "foot") | (:metric, "m") => "large"
    (:imperial, "\"" | "\u{2033}" | "”" | "''" | "in" | "inch" | "inches") | (:metric, "cm") =>
      "small"
    else => word
  }
}

fn read_number(word: Str) -> F64? {
  if word.bytes.all(byte => byte.is_digit() or byte == '.') { word.to_float() } else { none }
}

// It begins with one or two digits. With none, its point may be punctuation, as in `12 ft.6`, and
// with three it may be the end of a thousand, as in `1 200 cm`.
fn read_second_part(word: Str) -> F64? {
  if 1 <= word.cut('.').0.size <= 2 { read_number(word) } else { none }
}
