const room = Rect { left: 0, top: 0, right: 10, bottom: 4 }

test "rectangles that touch have a border, and don't overlap" {
  beside = room.moved(Point { x: 10, y: 1 })
  below = room.moved(Point { x: -3, y: 4 })
  expect not room.overlaps(beside) and not room.overlaps(below)
  expect room.border_with(beside) == Line { axis: :vertical, at: 10, span: Span { from: 1, to: 4 } }
  expect below.border_with(room) == Line { axis: :horizontal, at: 4, span: Span { from: 0, to: 7 } }
}

test "a corner or a gap is no border" {
  expect room.border_with(room.moved(Point { x: 10, y: 4 })) is none
  expect room.border_with(room.moved(Point { x: 11, y: 0 })) is none
}

test "a turn takes the side that faced the direction to the east" (direction: Direction) {
  turned = room.turned_east(direction)
  expect room.stretched(direction, 5).turned_east(direction) == turned.stretched(:east, 5)
}

test "a turn never mirrors" (direction: Direction) {
  clockwise = Direction.all[(Int(direction) + 1) % 4]
  turned = room.turned_east(direction)
  expect room.stretched(clockwise, 5).turned_east(direction) == turned.stretched(:south, 5)
}

test "spans that touch or overlap are merged" {
  spans = [(9, 12), (0, 5), (1, 2), (5, 7)].map(((from, to)) => Span { from, to })
  expect merged(spans) == [Span { from: 0, to: 7 }, Span { from: 9, to: 12 }]
}
