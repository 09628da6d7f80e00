import ./sketches { half_drop, rect }

test "a shape goes to the end if its place is taken or off the roll" {
  var roll = Roll(100)
  square = Shape([rect(0, 0, 50, 50)])
  expect roll.lay(square, Point { x: 0, y: 0 }) == Point { x: 0, y: 0 }
  expect roll.lay(square, Point { x: 0, y: 50 }) == Point { x: 0, y: 50 }
  expect roll.lay(square, Point { x: 49, y: 0 }) == Point { x: 50, y: 0 }
  expect roll.lay(square, Point { x: 50, y: 51 }) == Point { x: 100, y: 0 }
  expect roll.length == 150
}

test "a shape goes to the end if its place wouldn't match, and there it matches" {
  var roll = Roll(100)
  (square, pattern, like) = (Shape([rect(0, 0, 50, 50)]), half_drop(20, 30), Point { x: 0, y: 40 })
  expect roll.lay(square, like, pattern: pattern, like: like) == like
  expect roll.lay(square, Point { x: 60, y: 10 }, pattern: pattern, like: like)
    == Point { x: 50, y: 10 }
}
