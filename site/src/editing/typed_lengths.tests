const feet = Units.imperial
const meters = Units.metric

test "a bare number is feet or meters, except for a riser, the trim or a repeat" {
  large = each(Dimension.side, :roll_width, :distance(600))
  expect (large.read("6", feet), large.read("6", meters)) == (72, 600)
  small = each(Dimension.riser, :trim, :repeat)
  expect (small.read("6", feet), small.read("6", meters)) == (6, 6)
}

test "a field takes both ends of its range, and nothing past them" {
  (dimension, units, least, most) = each(
    (Dimension.side, feet, 2, 2400),
    (Dimension.riser, feet, 1, 30),
    (Dimension.roll_width, feet, 72, 600),
    (Dimension.trim, feet, 0, 20),
    (Dimension.repeat, feet, 0, 72),
    (Dimension.repeat, meters, 0, 200),
    (Dimension.distance(180), feet, 1, 180),
  )
  for length in [least, most] {
    expect dimension.read(units.length_text(length), units) == length
  }

  for length in [least - 1, most + 1].filter(it => it >= 0) {
    expect dimension.read(units.length_text(length), units) fails Mistake.out_of_range(least, most)
  }
}

test "a trim is rounded, and a fraction can't be read" {
  expect ["0.5", "1.49", "20.4"].map(typed => Dimension.trim.read(typed, feet)) == [1, 1, 20]
  expect Dimension.trim.read(each("1/2", "½", "wide", ""), feet) fails Mistake.unreadable
}

test "a repeat has to be whole, but one that's out of range is refused for that" {
  expect Dimension.repeat.read("1.5'", feet) == 18
  expect Dimension.repeat.read(
    each("0.25", "4.5", "72.4", "4 1/2", "4½"),
    feet,
  ) fails Mistake.repeat_not_whole
  expect Dimension.repeat.read("72.6", feet) fails Mistake.out_of_range(0, 72)
  expect Dimension.repeat.read("wide", feet) fails Mistake.unreadable
}

test "a length that's more than zero isn't taken as zero, however small it is" {
  dimension = each(Dimension.trim, :repeat)
  expect dimension.read("0.{"0".repeat(each(9, 400))}1", feet) fails Mistake.rounds_to_zero(:small)
  expect Dimension.trim.read("0.49", feet) fails Mistake.rounds_to_zero(:small)
  expect dimension.read(each("0", "0.00", `0' 0"`), feet) == 0
}
