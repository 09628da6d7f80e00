import ../rules/sketches { Sketch, patterned, pin, plan_of, room, straight }

test "the places include both full widths, and stop at the next seam" {
  plan = plan_of([room(0, 0, 300, 100)], pins: [pin(:vertical, 90, 50), pin(:vertical, 161, 50)])
  survey = Survey.of(plan, 0) else panic("the seam is on the floor")
  expect survey.places() == ([23] + List.filled_by(25, count => 6 + 6 * count)).sorted()
}

test "a spot's figures are those of the plan with its seam moved there" (
  sketch: Sketch,
  choice: u8,
) {
  var plan = sketch.plan()
  survey = Survey.of(plan, 0) else return
  places = survey.places()
  at = places.get(choice % max(places.size, 1)) else return
  seam_edits.move_seam_to(edit plan, 0, at)
  expect survey.spot(at) == Spot.of(Estimate.of(plan), at)
}

fn spot(at: Int, length: Int, busy_length: Int) -> Spot {
  Spot { at, length, busy_length, seam_length: 9 }
}

test "each goal breaks a tie by the other, and then by distance" {
  spots = [spot(1, 100, 30), spot(2, 100, 20), spot(3, 130, 0), spot(4, 120, 0), spot(5, 120, 0)]
  expect best(:least_carpet, spot(9, 110, 10), spots).at == 2
  expect best(:least_traffic, spot(9, 110, 10), spots).at == 5
  expect best(:least_traffic, spot(9, 120, 0), spots).at == 9
}

test "a pattern's chart has the last place before a dashed seam appears, and the order there" {
  pins = [pin(:vertical, 138, 9), pin(:vertical, 200, 9)]
  plan = patterned(plan_of([room(0, 0, 305, 100)], pins: pins), pattern: straight(48, 25))
  survey = Survey.of(plan, 1) else panic("the seam is on the floor")
  expect survey.places().has(263)
  expect survey.spot(263)
    == Spot { at: 263, length: 144 + 144 + 106, busy_length: 0, seam_length: 200 }
  expect survey.spot(264).seam_length == 300
}
