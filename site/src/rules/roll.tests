import ./sketches { rect }

test "a shape goes to the end if its place is taken or off the roll" {
  var roll = Roll(100)
  square = Shape([rect(0, 0, 50, 50)])
  expect roll.lay(square, Point { x: 0, y: 0 }) == Point { x: 0, y: 0 }
  expect roll.lay(square, Point { x: 0, y: 50 }) == Point { x: 0, y: 50 }
  expect roll.lay(square, Point { x: 49, y: 0 }) == Point { x: 50, y: 0 }
  expect roll.lay(square, Point { x: 50, y: 51 }) == Point { x: 100, y: 0 }
  expect roll.length == 150
}
