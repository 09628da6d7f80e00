import ./ells { Ell, Small, first_gap_by_trying, patterns }
import ./sketches { rect }

test "each shape gets the first gap that trying every place would find" (
  ells: List<Ell>,
  edge: Edge,
) {
  var spare = Spare(9)
  for ell in ells[..min(ells.size, 12)] {
    shift = first_gap(ell.shape(), spare, edge: edge)
    expect shift == first_gap_by_trying(ell.shape(), spare.taken, 9, edge: edge)
    for cut in ell.shape().moved(shift).rects { spare.cut_out(cut) }
  }
}

test "a shape that has to match gets the first gap that trying every matching place would find" (
  ells: List<Ell>,
  x: Small,
  y: Small,
  edge: Edge,
) {
  (pattern, like) = (each(patterns), Point { x, y })
  var spare = Spare(11)
  for ell in ells[..min(ells.size, 12)] {
    shift = first_gap(ell.shape(), spare, slots: Slots { pattern, like: [like] }, edge: edge)
    expect shift
      == first_gap_by_trying(ell.shape(), spare.taken, 11, pattern: pattern, like: like, edge: edge)
    for cut in ell.shape().moved(shift).rects { spare.cut_out(cut) }
  }
}

test "a strip is one rectangle, however many areas it crosses" {
  patches = List.filled_by(100, at => rect(24 * at, 0, 30, 29))
  expect simplified(Shape(patches)).rects == [rect(0, 0, 2406, 29)]
}
