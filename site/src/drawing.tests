import test_tabs { css }
import ./driving { areas, click_at, cut_list, drag, open_with, order_length, point, pull, seams }
import ./rules/sketches { pin, plan_of, room }

with test_tabs

const two_rooms =
  plan_of([room(0, 0, 120, 120), room(180, 0, 120, 240)], pins: [pin(:vertical, 30, 60)])

test "a room, a closet and stairs are drawn on an empty sheet" {
  tab = open_with(plan_of([]))
  tab.click("Room")
  pull(tab, (61, 59), (179, 211))
  expect tab.texts(css(".measure")) == ["10'", `12' 6"`] and order_length(tab) == "13'"
  tab.pointer_up()
  tab.click("Closet")
  click_at(tab, 300, 90)
  tab.click("Stairs")
  drag(tab, (60, 210), (96, 252))
  expect areas(tab) == ["M60 60H180V210H60Z", "M270 72H330V108H270Z", "M60 210H96V252H60Z"]
  expect tab.texts(css(".swatch")) == ["A", "B", "C1", "C2", "C3", "C4"]
}

test "a room can't be drawn over another, or with no width" {
  tab = open_with(two_rooms)
  tab.click("Room")
  pull(tab, (150, 150), (60, 60))
  expect tab.texts(css(".hint")) == ["That would overlap “Room at 0,0”."]
  expect tab.count(css(".refused")) == 1
  tab.pointer_up()
  expect tab.has_text(css(".toasts"), "That would overlap")
  drag(tab, (150, 30), (150, 200))
  expect tab.has_text(css(".toasts"), `Each side has to be at least 2".`)
  expect tab.is_disabled("Undo") and tab.count(css(".refused")) == 0
}

test "a room is moved with its seam, and resized by a corner" {
  tab = open_with(two_rooms)
  drag(tab, (80, 80), (104, 140))
  expect (areas(tab)[0], seams(tab)) == ("M24 60H144V180H24Z", ["M54 60L54 180"])
  drag(tab, (144, 180), (162, 222))
  expect areas(tab)[0] == "M24 60H162V222H24Z"
}

test "a room that's pushed into another stops short of it" {
  tab = open_with(two_rooms)
  pull(tab, (80, 80), (140, 80))
  point(tab, 200, 80)
  tab.pointer_up()
  expect areas(tab)[0] == "M60 0H180V120H60Z"
}

test "a side can't be dragged past the opposite one" {
  tab = open_with(two_rooms)
  click_at(tab, 240, 100)
  drag(tab, (300, 120), (150, 120))
  expect tab.is_disabled("Undo")
}

test "a finger pans over a room until it has tapped it" {
  tab = open_with(two_rooms)
  for _ in 0..2 {
    expect areas(tab)[0] == "M0 0H120V120H0Z"
    tab.finger_down(css("#floor"), 80.0, 80.0)
    tab.finger_move(css("#floor"), 80.0, 110.0)
    tab.finger_up()
    tab.tap(css(".area[aria-label='Room at 0,0']"))
  }

  expect areas(tab)[0] == "M0 30H120V150H0Z"
}
