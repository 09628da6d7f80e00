import json
import ./parts { Area }
import ./sketches { Sketch, pin, plan_of, room, staircase, walkway }

test "a closet comes out of a room's leftover only if it adds no length" {
  fits = Estimate.of(plan_of([room(0, 0, 100, 200), room(200, 0, 32, 60)]))
  expect (fits.length(), fits.leftover_of(0), fits.leftover_of(1)) == (206, none, some(0))
  expect (fits.ordered_area(), fits.floor_area(), fits.leftover_count()) == (144 * 206, 21_920, 1)

  too_wide = Estimate.of(plan_of([room(0, 0, 100, 200), room(200, 0, 33, 60)]))
  expect (too_wide.length(), too_wide.leftover_count()) == (272, 0)
}

test "a flight's steps share a letter, and a divided step gets a suffix" {
  areas = [room(0, 0, 36, 20, kind: staircase(2, :north)), room(0, 20, 36, 40), room(36, 20, 9, 9)]
  labels = Estimate.of(plan_of(areas, pins: [pin(:vertical, 18, 2)])).labels
  expect labels.map(label => "{label.name} {label.place}") == [
    "A2 Room at 0,0, step 2",
    "A2b Room at 0,0, step 2",
    "A1 Room at 0,0, step 1",
    "B Room at 0,20 + Room at 36,20",
  ]
}

test "busy seams are listed with the worst first, and doorways last" {
  areas = [room(0, 0, 170, 100), room(40, 100, 30, 6, kind: :doorway), room(0, 106, 170, 100)]
  var plan = plan_of(areas, pins: [pin(:horizontal, 50, 103), pin(:vertical, 100, 150)])
  for leg in [walkway(55, 50, 55, 150), walkway(55, 50, 129, 50), walkway(100, 180, 100, 190)] {
    plan.add_walkway(leg)
  }

  estimate = Estimate.of(plan)
  expect estimate.crossings.map(it => (estimate.name_of(it.seam), it.area, it.length()))
    == [("C | D", 2, 40), ("A | B", 0, 24), ("A | C", 1, 30)]
  expect (estimate.busy_length(), estimate.seam_length()) == (94, 230)
}

test "every piece has a name of its own" (sketch: Sketch) {
  estimate = Estimate.of(sketch.plan())
  expect Set.of(estimate.labels.map(label => label.name)).size == estimate.cutting.pieces.size
}

test "a strip that lies beside a room but runs on past it isn't a leftover" {
  estimate = Estimate.of(plan_of([room(0, 0, 100, 200), room(200, 0, 30, 210)]))
  expect (estimate.length(), estimate.leftover_of(1)) == (216, none)
}

test "a seam in one room doesn't change the shade of another" {
  areas = [room(0, 0, 100, 100), room(200, 0, 100, 100)]
  whole = Estimate.of(plan_of(areas)).labels
  divided = Estimate.of(plan_of(areas, pins: [pin(:vertical, 50, 50)])).labels
  expect (whole.map(label => label.shade), divided.map(label => label.shade)) == ([0, 3], [0, 1, 3])
}

test "a file's seam that has no floor changes nothing" {
  plan = plan_of([room(0, 0, 170, 100)], pins: [pin(:vertical, 77, 50), pin(:horizontal, 9, 50)])
  without = plan_of([room(0, 0, 170, 100)], pins: [pin(:horizontal, 9, 50)])
  for x in [0, 170, 500] {
    saved = json.encode(plan).replace(`"x":77`, "\"x\":{x}")
    expect Estimate.of(json.decode<Plan>(saved)).cutting == Estimate.of(without).cutting
  }
}

test "a full plan with a thin wall at every door is cut a room at a time" {
  var areas = List<Area>()
  for (x, y) in List.filled_by(36, at => (at % 6 * 104, at / 6 * 104)) {
    areas.push(room(x, y, 100, 100))
    if x < 500 { areas.push(room(x + 100, y + 20, 4, 30, kind: :doorway)) }
    if y < 500 { areas.push(room(x + 20, y + 100, 30, 4, kind: :doorway)) }
  }

  // These all go through the first row's five doors.
  var plan = plan_of(areas, walkways: List.filled(100, walkway(50, 35, 570, 35)))

  // On a wider roll, the doorways' stubs could be nested side by side.
  plan.set_roll_width(110)
  estimate = Estimate.of(plan)
  expect (estimate.labels.size, estimate.seams.size, estimate.seam_length()) == (36, 60, 60 * 30)
  expect (estimate.crossings.size, estimate.busy_length()) == (5, 5 * 30)

  // Each column of rooms takes its floor, its five doorways and its trim.
  expect estimate.length() == 6 * (6 * 100 + 5 * 4 + 6 * 6)
}

fn order_for(file: Str) -> (Int, Int)? {
  estimate = Estimate.of(try json.try_decode<Plan>(file))
  (estimate.length(), estimate.busy_length())
}

test "a file that has every kind of part opens, and gives the order that's worked out by hand" {
  file = [
    `{"units":"imperial","roll_width":144,"trim":3,"pile":"south","areas":[`,
    `{"name":"Den","kind":"room","rect":{"left":0,"top":0,"right":90,"bottom":200}},`,
    `{"name":"Doorway","kind":"doorway","rect":{"left":90,"top":10,"right":96,"bottom":40}},`,
    `{"name":"Closet","kind":"closet","rect":{"left":96,"top":0,"right":126,"bottom":60}},`,
    `{"name":"Stairs","kind":{"stairs":{"steps":2,"riser":8,"down":"south"}},`,
    `"rect":{"left":0,"top":200,"right":36,"bottom":220}}],`,
    `"pins":[{"axis":"vertical","at":{"x":93,"y":25}}],`,
    `"walkways":[{"from":{"x":50,"y":25},"to":{"x":110,"y":25}}]}`,
  ].join("")

  // The closet and both steps lie beside the den, and the walkway fills the doorway.
  expect order_for(file) == (206, 30)
}
