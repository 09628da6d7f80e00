const feet = Units.imperial
const meters = Units.metric

expect [0, 7, 144, 150].map(n => feet.length_text(n)) == [`0"`, `7"`, "12'", `12' 6"`]
expect [5, 400, 1205].map(n => meters.length_text(n)) == ["5 cm", "4.00 m", "12.05 m"]

test "an area is rounded up" {
  expect feet.area_text(144 * 108) == "12.0 yd²"
  expect feet.area_text(144 * 108 + 1) == "12.1 yd²"
  expect meters.area_text(400 * 251) == "10.1 m²"
}

fn nearest(units: Units, typed: Str, bare: BareNumber = :large) -> Int? {
  if units.read_length(typed, bare: bare) is :length(length) { length.nearest } else { none }
}

test "a length can be typed in many ways" {
  for typed in [`12' 6"`, "12'6", "12 6", "12.5", "150in", " 12 FT 6 in ", "12’ 6”"] {
    expect nearest(feet, typed) == 150
  }

  for typed in ["3.8", "3,80 m", "380cm", "3 m 80"] { expect nearest(meters, typed) == 380 }
  expect nearest(feet, "3", bare: :small) == 3
}

test "what isn't a length is refused" {
  for typed in ["", "wide", "-3", "3 m", "1.2.3", "1 2 3", "nan", `6" 2'`, "9".repeat(30)] {
    expect nearest(feet, typed) is none
  }
}

test "a length reads back as it's written" (units: Units, length: u16, bare: BareNumber) {
  expect nearest(units, units.length_text(length), bare: bare) == Int(length)
}

test "a comma between feet and inches, or a space in a thousand, doesn't shorten a length" {
  expect nearest(feet, `12',6"`) is none
  expect nearest(feet, "12 ft.6 in") is none
  expect nearest(meters, "1 200 cm") is none
}

type Small = Int where 0 <= it <= 11

test "however its two parts are joined, a length is read as it was meant, or refused" (
  units: Units,
  large: u8,
  small: Small,
) {
  (meant, large_names, small_name) = if units == :imperial {
    (12 * Int(large) + small, ["", "'", " ft"], " in")
  } else {
    (100 * Int(large) + small, ["", "m", " m"], " cm")
  }

  for name in large_names {
    for joint in [" ", ",", ".", ", ", ". ", " ,", " .", "-"] {
      // With nothing else between them, the two parts are one number with a decimal point.
      if name == "" and joint is "," | "." { continue }
      for ending in ["", small_name] {
        read = nearest(units, "{large}{name}{joint}{small}{ending}")
        expect read == meant or (read is none and joint != " ")
      }
    }
  }
}

test "a space in a thousand isn't taken to join two parts" (units: Units, length: u16) {
  unit = if units == :imperial { "in" } else { "cm" }
  read = nearest(units, "{length / 1000} {(length % 1000).zero_pad(3)} {unit}")
  expect read is none or read == Int(length)
}

fn is_whole(units: Units, typed: Str) -> Bool {
  units.read_length(typed, bare: :small) is :length(length) and length.is_whole
}

test "a length is whole if it needs no rounding, however it's written" {
  expect ["18", "18.0", "1.5'", `1' 6"`].all(typed => is_whole(feet, typed))
  expect not ["4.5", "18.01", "1.3'", `1' 6.5"`, "x"].any(it => is_whole(feet, it))
  expect is_whole(meters, "{each(0, 1)}.{each(0..100).zero_pad(2)} m")
  expect not is_whole(meters, "0,645 m")
}
