import ./cutting { cut_up }
import ./geometry { bounds }
import ./sketches { is_enclosed, rect, rough_plan, squares_of }

fn points(pairs: [(Int, Int)]) -> List<Point> { pairs.map(((x, y)) => Point { x, y }) }

test "rectangles that overlap or are in line add no corners" {
  expect outline_of([rect(0, 0, 6, 4), rect(4, 0, 6, 4), rect(0, 4, 10, 2), rect(1, 1, 2, 2)])
    == Outline { corners: points([(0, 0), (10, 0), (10, 6), (0, 6)]), holes: [] }
}

test "a hole that meets the outside at a corner is still a hole" {
  expect outline_of([rect(0, 0, 3, 1), rect(0, 1, 1, 2), rect(1, 2, 1, 1), rect(2, 1, 1, 1)])
    == Outline {
      corners: points([(0, 0), (3, 0), (3, 2), (2, 2), (2, 3), (0, 3)]),
      holes: [points([(1, 1), (1, 2), (2, 2), (2, 1)])],
    }
}

fn check_outline(rects: [Rect]) {
  Outline { corners, holes } = outline_of(rects)
  for square in squares_of(bounds(rects).grown(1)) {
    is_kept = is_enclosed(square, [corners]) and not holes.any(hole => is_enclosed(square, [hole]))
    expect is_kept == rects.any(rect => rect.has(square))
  }

  // Each point is a real corner, and comes once.
  for ring in holes + [corners] {
    expect Set.of(ring).size == ring.size
    for at, corner in ring {
      (next, after) = (ring[(at + 1) % ring.size], ring[(at + 2) % ring.size])
      expect (corner.x == next.x) != (corner.y == next.y)
      expect (corner.x == next.x) != (next.x == after.x)
    }
  }
}

test "an outline goes round just a piece's carpet" (seed: u32) {
  set_time_limit(120s)
  for shape in cut_up(rough_plan(seed)).roll.shapes { check_outline(shape.rects) }
}

test "an outline goes round just the carpet of a grid that has many holes and corners that meet" (
  is_bare: [u8; 36],
) {
  squares = List.filled_by(36, at => rect(at % 6, at / 6, 1, 1))
  var joined: List<Rect> = [rect(0, -1, 6, 1)]
  for _ in squares {
    for at, square in squares {
      if is_bare[at] % 3 != 1 and joined.any(it => it.touches(square)) {
        joined.push_unique(square)
      }
    }
  }

  check_outline(joined)
}
