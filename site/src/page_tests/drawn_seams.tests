import json
import test_tabs { css, open_tab }
import ../rules/sketches { pin, plan_of, room }
import ./helpers { click_at, drag, open_with, order_length, point, pull, seams }

with test_tabs

// With their trim, the room's strips are 144 and 48 wide, and 246 long. The hall is 72 by 126.
const wide_room = plan_of([room(0, 0, 180, 240), room(216, 0, 66, 120)])

test "the order follows a forced seam as it's dragged" {
  tab = open_with(wide_room)
  expect (seams(tab), order_length(tab)) == (["M138 0L138 240"], "41'")

  // Both strips are now 96 wide, so the hall fits beside neither.
  pull(tab, (138, 100), (90, 100))
  expect (order_length(tab), tab.texts(css("#order-change"))) == (`51' 6"`, [`10' 6" more`])

  // This leaves too much for one strip, so the roll forces another seam.
  point(tab, 30, 100)
  tab.pointer_up()
  expect seams(tab) == ["M30 0L30 240", "M168 0L168 240"]
  expect (order_length(tab), tab.count(css("#order-change"))) == ("41'", 0)
}

test "a drag is one step to undo, and is saved" {
  tab = open_with(wide_room)
  pull(tab, (138, 100), (120, 100))
  point(tab, 90, 100)
  tab.pointer_up()
  tab.click("Undo")
  expect seams(tab) == ["M138 0L138 240"] and tab.is_disabled("Undo")
  tab.click("Redo")
  tab.reload()
  expect seams(tab) == ["M90 0L90 240"]
}

test "a seam that's dragged off the floor stays where it last had some" {
  tab = open_with(wide_room)
  pull(tab, (138, 100), (90, 100))
  point(tab, -30, 100)
  tab.pointer_up()
  expect seams(tab) == ["M90 0L90 240"]
}

test "a seam runs through an open doorway, and stops there once it's dragged past" {
  areas = [room(0, 0, 120, 100), room(42, 100, 30, 6, kind: :doorway), room(0, 106, 120, 100)]
  tab = open_with(plan_of(areas, pins: [pin(:vertical, 60, 50)]))
  expect seams(tab) == ["M60 0L60 206"]
  drag(tab, (60, 150), (90, 150))
  expect seams(tab) == ["M90 106L90 206"]
}

test "an interrupted touch changes nothing" {
  tab = open_with(wide_room)
  tab.finger_down(css("#floor"), 138.0, 100.0)
  tab.finger_move(css("#floor"), 90.0, 100.0)
  expect seams(tab) == ["M90 0L90 240"]
  tab.cancel_touch()
  expect seams(tab) == ["M138 0L138 240"] and tab.is_disabled("Undo")
}

test "a second finger turns a drag into a pinch" {
  tab = open_with(wide_room)
  before = tab.attribute(css("#floor"), "viewBox")
  tab.finger_down(css("#floor"), 138.0, 100.0)
  tab.finger_move(css("#floor"), 90.0, 100.0)
  tab.finger_down(css("#floor"), 170.0, 100.0, finger: 2)
  tab.finger_move(css("#floor"), 240.0, 100.0, finger: 2)
  tab.finger_up(finger: 2)
  tab.finger_up()
  expect seams(tab) == ["M138 0L138 240"] and tab.attribute(css("#floor"), "viewBox") != before
  tab.click("Show the whole plan")
  expect tab.attribute(css("#floor"), "viewBox") == before
}

test "a seam lands under the pointer after a zoom and a pan" {
  tab = open_with(wide_room)
  tab.click("Zoom out")
  drag(tab, (-40, 100), (-10, 120))
  drag(tab, (138, 100), (90, 100))
  expect seams(tab) == ["M90 0L90 240"]
}

test "another tab's change ends a drag, and can't be undone from here" {
  tab = open_with(wide_room)
  click_at(tab, 138, 100)
  pull(tab, (138, 100), (90, 100))
  tab.store(:local, "plan", json.encode(plan_of([room(0, 0, 100, 114)])))
  point(tab, 60, 100)
  tab.pointer_up()
  expect (seams(tab), order_length(tab)) == ([], "10'")
  expect tab.is_disabled("Undo")
}

test "work goes on when the browser can't save it" {
  tab = open_with(wide_room)
  tab.set_storage_full(true)
  drag(tab, (138, 100), (90, 100))
  expect seams(tab) == ["M90 0L90 240"]
}

test "a right click on a seam changes nothing, and doesn't spoil the next drag" {
  tab = open_with(wide_room)
  point(tab, 138, 100)
  tab.right_click(css("#floor"))
  expect tab.is_disabled("Undo")
  drag(tab, (138, 100), (90, 100))
  expect seams(tab) == ["M90 0L90 240"]
}

test "two tabs that take turns keep each other's work" {
  first = open_with(wide_room)
  second = open_tab("/")
  drag(first, (138, 100), (90, 100))
  second.click(css("[data-pile=north]"))
  expect first.is_visible("Pile runs north") and seams(second) == ["M90 0L90 240"]
}
