// What the page lists under "Worth a look".
import test_tabs { css }
import ../rules/parts { Area }
import ../rules/sketches { pin, plan_of, room, staircase }
import ./helpers { click_at, dashed_seams, enter, open_with, seams, selection, warnings }

with test_tabs

test "stairs are flagged until the pile runs down them" {
  tab = open_with(plan_of([room(0, 0, 36, 60, kind: staircase(6, :north))]))
  expect tab.has_text(css(".warnings"), "That would take pile running north.")
  tab.click(css("[data-pile=north]"))
  expect tab.count(css(".warnings")) == 0
}

test "a seam that divides nothing, and a doorway to nowhere, are flagged" {
  ring: List<Area> = [
    room(0, 0, 90, 30), room(0, 30, 30, 30), room(60, 30, 30, 30), room(0, 60, 90, 30),
  ]
  tab = open_with(plan_of(ring + [room(90, 0, 6, 30, kind: :doorway)], pins: [
    pin(:vertical, 45, 9),
  ]))
  expect warnings(tab) == [
    "A doorway doesn't join two rooms. Show",
    "A seam divides nothing, so it won't be cut. Show",
  ]
  tab.click(css(".warnings li:last-child button"))
  expect selection(tab) == ["Unused seam"] and seams(tab).is_empty()
}

test "a piece that's 5 inches wide is flagged, and one that's 6 isn't" {
  tab = open_with(plan_of([room(0, 0, 143, 120)]))
  expect warnings(tab) == [`Piece B is only 5" wide, which is hard to seam.`]
  click_at(tab, 60, 60)
  enter(tab, "West to east", "12")
  expect (dashed_seams(tab), warnings(tab)) == (["M138 0L138 120"], [])
}
