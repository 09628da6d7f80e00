import test_tabs { css, wait }
import ../rules/parts { Area }
import ../rules/sketches { pin, plan_of, room, staircase, walkway }
import ./helpers {
  click_at, comparison, cut_list, dashed_seams, drag, enter, open_with, order_length, paths, seams,
  selection, warnings,
}

with test_tabs

// The route comes in at the east door, and stops 6 feet short of the west wall.
const suite = plan_of(
  [room(0, 0, 180, 120), room(180, 48, 6, 24, kind: :doorway), room(186, 0, 60, 120)],
  pins: [pin(:vertical, 183, 60)],
  walkways: [walkway(220, 60, 72, 60)],
)

test "a seam leaves the list when it's dragged out of the walkway" {
  tab = open_with(suite)
  expect tab.texts(css(".crossing")) == [`A | B Room at 0,0 2' 6"`, "B | C Room at 180,48 2'"]
  expect tab.texts(css("#busy-total")) == [`4' 6" in all`]
  expect paths(tab, ".busy") == ["M138 45L138 75", "M183 48L183 72"]
  expect paths(tab, ".busy.mild") == ["M183 48L183 72"]
  expect tab.texts(css(".crossing.mild b")) == ["B | C"]
  expect tab.texts(css(".order dd"))[2] == "12'"
  drag(tab, (138, 100), (48, 100))
  expect tab.texts(css(".crossing")) == ["B | C Room at 180,48 2'"]
}

test "a seam in the list can be selected from there" {
  tab = open_with(suite)
  tab.click(css(".crossing", showing: "A | B"))
  expect selection(tab) == ["Seam A | B"]
  expect paths(tab, ".chosen .run") == ["M138 0L138 120"]
}

test "it says when no seam is walked on, and when no walkway is marked" {
  clear = "No seam crosses a walkway."
  expect open_with(plan_of([room(0, 0, 99, 99)], walkways: [walkway(9, 9, 80, 80)]))
    .is_visible(clear)
  expect not open_with(plan_of([room(0, 0, 99, 99)])).is_visible(clear)
}

test "each pile's button shows what it would take, and turns every piece" {
  tab = open_with(plan_of([room(0, 0, 180, 120)]))
  expect comparison(tab) == ["21'", "21'", `15' 6"`, `15' 6"`]
  expect tab.attribute(css("#floor-pile"), "patternTransform")?.ends_with("rotate(180)") == true
  tab.click(css("[data-pile=west]"))
  expect (order_length(tab), seams(tab)) == (`15' 6"`, [])
  expect tab.texts(css("#order-change")) == [`5' 6" less`]
  expect comparison(tab) == ["21'", "21'", `15' 6"`, `15' 6"`]
  expect tab.attribute(css("#floor-pile"), "patternTransform")?.ends_with("rotate(270)") == true
}

test "a fill strip isn't turned, though that would save carpet" {
  // Turned, the strip would lie across the roll and add only 2 feet.
  tab = open_with(plan_of([room(0, 0, 156, 120)]))
  expect cut_list(tab)[1] == `B Room at 0,0 2' 10' 6" 10' 6" 0" New length`
  expect order_length(tab) == "21'"
}

test "a wider roll and less trim do away with a seam" {
  tab = open_with(plan_of([room(0, 0, 178, 120)]))
  enter(tab, "Roll width", "15")
  expect seams(tab) == ["M174 0L174 120"]
  expect warnings(tab) == [`Piece B is only 4" wide, which is hard to seam.`]
  enter(tab, "Trim on each edge", "1")
  expect (seams(tab), order_length(tab)) == ([], `10' 2"`)
  enter(tab, "Roll width", "2")
  expect tab.is_visible("It can be from 6' to 50'.") and tab.value("Roll width") == "15'"
}

test "a wall that's too thin for the trim on both sides gets a seam in its doorway" {
  areas = [room(0, 0, 60, 100), room(60, 0, 4, 30, kind: :doorway), room(64, 0, 40, 100)]
  tab = open_with(plan_of(areas))
  expect dashed_seams(tab) == ["M62 0L62 30"]
  expect cut_list(tab) == [
    `A Room at 0,0 5' 8" 8' 10" 0" 0" New length`,
    `B Room at 64,0 4' 8' 10" 0" 5' 8" Leftover of A`,
  ]
  enter(tab, "Trim on each edge", "2")
  expect seams(tab).is_empty() and cut_list(tab).size == 1
  enter(tab, "Trim on each edge", "3")
  drag(tab, (62, 15), (30, 15))
  expect seams(tab) == ["M30 0L30 100", "M62 0L62 30"]
}

test "stairs are flagged until the pile runs down them" {
  tab = open_with(plan_of([room(0, 0, 36, 60, kind: staircase(6, :north))]))
  expect tab.has_text(css(".warnings"), "That would take pile running north.")
  tab.click(css("[data-pile=north]"))
  expect tab.count(css(".warnings")) == 0
}

test "a seam that divides nothing, and a doorway to nowhere, are flagged" {
  ring: List<Area> = [
    room(0, 0, 90, 30), room(0, 30, 30, 30), room(60, 30, 30, 30), room(0, 60, 90, 30),
  ]
  tab = open_with(plan_of(ring + [room(90, 0, 6, 30, kind: :doorway)], pins: [
    pin(:vertical, 45, 9),
  ]))
  expect warnings(tab) == [
    "A doorway doesn't join two rooms. Show",
    "A seam divides nothing, so it won't be cut. Show",
  ]
  tab.click(css(".warnings li:last-child button"))
  expect selection(tab) == ["Unused seam"] and seams(tab).is_empty()
}

test "the chart finds a place for a seam that's as cheap, and out of the walkway" {
  tab = open_with(suite)
  click_at(tab, 138, 100)
  wait(1s)

  // The room reaches 183, under its door. So west of 45 the roll forces a second seam, which is in
  // the walkway, and from 60 on this one is.
  walked = [42, 45, 54, 60, 138].map(at => tab.count(css(".bar.walked[data-at='{at}']")))
  expect walked == [1, 0, 0, 1, 1]
  expect tab.texts(css("[data-goal] small")) == List.filled(2, "21' to order 2' in traffic")
  tab.click(css("[data-goal=least_traffic]"))
  expect (seams(tab)[0], order_length(tab)) == ("M54 0L54 120", "21'")
  expect tab.is_disabled(css("[data-goal=least_traffic]"))
}

test "a taller bar takes more roll, and a click on it moves the seam" {
  tab = open_with(suite)
  click_at(tab, 138, 100)
  wait(1s)
  expect [90, 138].map(at => tab.attribute(css(".bar[data-at='{at}']"), "height"))
    == [some("40"), some("10")]
  tab.click(css(".bar[data-at='90']"))
  expect (seams(tab)[0], order_length(tab)) == ("M90 0L90 120", `31' 6"`)
}
