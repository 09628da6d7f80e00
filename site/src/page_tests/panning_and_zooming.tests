// Moving the view of the board.
import test_tabs { BrowserTab, css, open_tab }
import ./helpers { areas, click_at, drag, open_with, seams }
import ./plans { separate_rooms, wide_room_and_hall }

with test_tabs

test "a finger pans over a room until it has tapped it" {
  tab = open_with(separate_rooms)
  for _ in 0..2 {
    expect areas(tab)[0] == "M0 0H120V120H0Z"
    tab.finger_down(css("#floor"), 80.0, 80.0)
    tab.finger_move(css("#floor"), 80.0, 110.0)
    tab.finger_up()
    tab.tap(css(".area[aria-label='Room at 0,0']"))
  }

  expect areas(tab)[0] == "M0 30H120V150H0Z"
}

test "a second finger turns a drag into a pinch" {
  tab = open_with(wide_room_and_hall)
  before = tab.attribute(css("#floor"), "viewBox")
  tab.finger_down(css("#floor"), 138.0, 100.0)
  tab.finger_move(css("#floor"), 90.0, 100.0)
  tab.finger_down(css("#floor"), 170.0, 100.0, finger: 2)
  tab.finger_move(css("#floor"), 240.0, 100.0, finger: 2)
  tab.finger_up(finger: 2)
  tab.finger_up()
  expect seams(tab) == ["M138 0L138 240"] and tab.attribute(css("#floor"), "viewBox") != before
  tab.click("Show the whole plan")
  expect tab.attribute(css("#floor"), "viewBox") == before
}

test "a seam lands under the pointer after a zoom and a pan" {
  tab = open_with(wide_room_and_hall)
  tab.click("Zoom out")
  drag(tab, (-40, 100), (-10, 120))
  drag(tab, (138, 100), (90, 100))
  expect seams(tab) == ["M90 0L90 240"]
}

// The left, top, width and height of what the board shows.
fn view_box(tab: BrowserTab) -> List<F64> {
  numbers = tab.attribute(css("#floor"), "viewBox") else ""
  numbers.words().list().map(number => number.to_float() else panic("{number} isn't a number"))
}

test "with nothing selected, an arrow pans the view, and F brings it back" {
  tab = open_tab("/")
  click_at(tab, 150, 250)
  before = view_box(tab)
  tab.press("right")
  expect view_box(tab)[0] > before[0] and view_box(tab)[1..] == before[1..]
  tab.press("f")
  expect view_box(tab) == before and tab.is_disabled("Undo")
}
