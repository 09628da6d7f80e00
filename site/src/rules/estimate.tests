import ./sketches { Sketch, pin, plan_of, room, staircase, walkway }

test "a closet comes out of a room's leftover only if it adds no length" {
  fits = Estimate.of(plan_of([room(0, 0, 100, 200), room(200, 0, 32, 60)]))
  expect (fits.length(), fits.leftover_of(0), fits.leftover_of(1)) == (206, none, some(0))
  expect (fits.ordered_area(), fits.floor_area(), fits.leftover_count()) == (144 * 206, 21_920, 1)

  too_wide = Estimate.of(plan_of([room(0, 0, 100, 200), room(200, 0, 33, 60)]))
  expect (too_wide.length(), too_wide.leftover_count()) == (272, 0)
}

test "a flight's steps share a letter, and a divided step gets a suffix" {
  areas = [room(0, 0, 36, 20, kind: staircase(2, :north)), room(0, 20, 36, 40), room(36, 20, 9, 9)]
  labels = Estimate.of(plan_of(areas, pins: [pin(:vertical, 18, 2)])).labels
  expect labels.map(label => "{label.name} {label.place}") == [
    "A2 Room at 0,0, step 2",
    "A2b Room at 0,0, step 2",
    "A1 Room at 0,0, step 1",
    "B Room at 0,20 + Room at 36,20",
  ]
}

test "busy seams are listed with the worst first, and doorways last" {
  areas = [room(0, 0, 170, 100), room(40, 100, 30, 6, kind: :doorway), room(0, 106, 170, 100)]
  var plan = plan_of(areas, pins: [pin(:horizontal, 50, 103), pin(:vertical, 100, 150)])
  for leg in [walkway(55, 50, 55, 150), walkway(55, 50, 129, 50), walkway(100, 180, 100, 190)] {
    plan.add_walkway(leg)
  }

  estimate = Estimate.of(plan)
  expect estimate.crossings.map(it => (estimate.name_of(it.seam), it.area, it.length()))
    == [("C | D", 2, 40), ("A | B", 0, 24), ("A | C", 1, 30)]
  expect (estimate.busy_length(), estimate.seam_length()) == (94, 230)
}

test "every piece has a name of its own" (sketch: Sketch) {
  estimate = Estimate.of(sketch.plan())
  expect Set.of(estimate.labels.map(label => label.name)).size == estimate.cutting.pieces.size
}

test "a strip that lies beside a room but runs on past it isn't a leftover" {
  estimate = Estimate.of(plan_of([room(0, 0, 100, 200), room(200, 0, 30, 210)]))
  expect (estimate.length(), estimate.leftover_of(1)) == (216, none)
}

test "a seam in one room doesn't change the shade of another" {
  areas = [room(0, 0, 100, 100), room(200, 0, 100, 100)]
  whole = Estimate.of(plan_of(areas)).labels
  divided = Estimate.of(plan_of(areas, pins: [pin(:vertical, 50, 50)])).labels
  expect (whole.map(label => label.shade), divided.map(label => label.shade)) == ([0, 3], [0, 1, 3])
}
