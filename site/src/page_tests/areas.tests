import test_tabs { css }
import ../rules/sketches { pin, plan_of, room }
import ./helpers {
  areas, click_at, cut_list, drag, open_with, order_length, paths, point, pull, seams,
}

with test_tabs

const two_rooms =
  plan_of([room(0, 0, 120, 120), room(180, 0, 120, 240)], pins: [pin(:vertical, 30, 60)])

test "a room, a closet and stairs are drawn on an empty sheet" {
  tab = open_with(plan_of([]))
  tab.click("Room")
  pull(tab, (61, 59), (179, 211))
  expect tab.texts(css(".measure")) == ["10'", `12' 6"`] and order_length(tab) == "13'"
  tab.pointer_up()
  tab.click("Closet")
  click_at(tab, 300, 90)
  tab.click("Stairs")
  drag(tab, (60, 210), (96, 252))
  expect areas(tab) == ["M60 60H180V210H60Z", "M270 72H330V108H270Z", "M60 210H96V252H60Z"]
  expect tab.texts(css(".swatch")) == ["A", "B", "C1", "C2", "C3", "C4"]
}

test "a room can't be drawn over another, or with no width" {
  tab = open_with(two_rooms)
  tab.click("Room")
  pull(tab, (150, 150), (60, 60))
  expect tab.texts(css(".hint")) == ["That would overlap “Room at 0,0”."]
  expect tab.count(css(".refused")) == 1
  tab.pointer_up()
  expect tab.has_text(css(".toasts"), "That would overlap")
  drag(tab, (150, 30), (150, 200))
  expect tab.has_text(css(".toasts"), `Each side has to be at least 2".`)
  expect tab.is_disabled("Undo") and tab.count(css(".refused")) == 0
}

test "a room is moved with its seam, and resized by a corner" {
  tab = open_with(two_rooms)
  drag(tab, (80, 80), (104, 140))
  expect (areas(tab)[0], seams(tab)) == ("M24 60H144V180H24Z", ["M54 60L54 180"])
  drag(tab, (144, 180), (162, 222))
  expect areas(tab)[0] == "M24 60H162V222H24Z"
}

test "a room that's pushed into another stops short of it" {
  tab = open_with(two_rooms)
  pull(tab, (80, 80), (140, 80))
  point(tab, 200, 80)
  tab.pointer_up()
  expect areas(tab)[0] == "M60 0H180V120H60Z"
}

test "a side can't be dragged past the opposite one" {
  tab = open_with(two_rooms)
  click_at(tab, 240, 100)
  drag(tab, (300, 120), (150, 120))
  expect tab.is_disabled("Undo")
}

test "a finger pans over a room until it has tapped it" {
  tab = open_with(two_rooms)
  for _ in 0..2 {
    expect areas(tab)[0] == "M0 0H120V120H0Z"
    tab.finger_down(css("#floor"), 80.0, 80.0)
    tab.finger_move(css("#floor"), 80.0, 110.0)
    tab.finger_up()
    tab.tap(css(".area[aria-label='Room at 0,0']"))
  }

  expect areas(tab)[0] == "M0 30H120V150H0Z"
}

test "a doorway joins two rooms, with a seam under the door" {
  tab = open_with(plan_of([room(0, 0, 120, 120), room(126, 0, 120, 120)]))
  tab.click("Doorway")
  expect paths(tab, ".openable") == ["M120 0H126V120H120Z"]
  click_at(tab, 40, 60)
  expect tab.has_text(css(".toasts"), "A doorway goes in a wall")
  click_at(tab, 123, 63)
  click_at(tab, 123, 63)
  expect tab.has_text(css(".toasts"), "That would overlap “Doorway”.")
  expect seams(tab) == ["M123 48L123 78"]
  expect cut_list(tab)[0] == `A Room at 0,0 10' 9" 10' 6" 0" 0" New length`
}

test "cross seams divide only the fill strip, and save carpet" {
  tab = open_with(plan_of([room(0, 0, 180, 240)]))
  for y in [81, 159] {
    tab.click("Seam")
    drag(tab, (150, y), (175, y + 4))
  }

  expect seams(tab) == ["M138 0L138 240", "M138 81L180 81", "M138 159L180 159"]

  // That's 246 for the wide piece, and 87 for the three short ones side by side.
  expect order_length(tab) == `27' 9"`
}

test "a click adds a seam along the pile, but only on the floor" {
  tab = open_with(two_rooms)
  tab.click("Seam")
  click_at(tab, 150, 60)
  expect tab.has_text(css(".toasts"), "A seam needs floor on both sides.")
  click_at(tab, 240, 60)
  expect seams(tab) == ["M30 0L30 120", "M240 0L240 240"]
}

test "a route is drawn a leg at a time, and bends at a joint" {
  tab = open_with(two_rooms)
  tab.click("Walkway")
  click_at(tab, 90, 60)
  expect tab.has_text(css(".toasts"), "Drag from one end of the walkway to the other.")
  drag(tab, (6, 60), (90, 60))
  drag(tab, (94, 63), (90, 108))
  expect paths(tab, ".walkways") == ["M6 60L90 60M90 60L90 108"]
  expect paths(tab, ".busy") == ["M30 45L30 75"]

  tab.click("Select")
  drag(tab, (90, 60), (60, 60))
  drag(tab, (75, 84), (90, 84))
  expect paths(tab, ".walkways") == ["M6 60L60 60M75 60L105 108"]
}
