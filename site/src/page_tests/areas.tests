// Drawing, moving and removing rooms, closets and stairs.
import test_tabs { css }
import ../rules/sketches { plan_of, room, staircase }
import ./helpers {
  areas, click_at, cut_list, drag, enter, open_with, order_length, point, pull, seams,
}
import ./plans { separate_rooms }

with test_tabs

test "a room, a closet and stairs are drawn on empty paper" {
  tab = open_with(plan_of([]))
  tab.click("Room")
  pull(tab, (61, 59), (179, 211))
  expect tab.texts(css(".measure")) == ["10'", `12' 6"`] and order_length(tab) == "13'"
  tab.pointer_up()
  tab.click("Closet")
  click_at(tab, 300, 90)
  tab.click("Stairs")
  drag(tab, (60, 210), (96, 252))
  expect areas(tab) == ["M60 60H180V210H60Z", "M270 72H330V108H270Z", "M60 210H96V252H60Z"]
  expect tab.texts(css(".swatch")) == ["A", "B", "C1", "C2", "C3", "C4"]
}

test "a room can't be drawn over another, or with no width" {
  tab = open_with(separate_rooms)
  tab.click("Room")
  pull(tab, (150, 150), (60, 60))
  expect tab.texts(css(".hint")) == ["That would overlap “Room at 0,0”."]
  expect tab.count(css(".refused")) == 1
  tab.pointer_up()
  expect tab.has_text(css(".toasts"), "That would overlap")
  drag(tab, (150, 30), (150, 200))
  expect tab.has_text(css(".toasts"), `Each side has to be at least 2".`)
  expect tab.is_disabled("Undo") and tab.count(css(".refused")) == 0
}

test "a room is moved with its seam, and resized by a corner" {
  tab = open_with(separate_rooms)
  drag(tab, (80, 80), (104, 140))
  expect (areas(tab)[0], seams(tab)) == ("M24 60H144V180H24Z", ["M54 60L54 180"])
  drag(tab, (144, 180), (162, 222))
  expect areas(tab)[0] == "M24 60H162V222H24Z"
}

test "a room that's pushed into another stops short of it" {
  tab = open_with(separate_rooms)
  pull(tab, (80, 80), (140, 80))
  point(tab, 200, 80)
  tab.pointer_up()
  expect areas(tab)[0] == "M60 0H180V120H60Z"
}

test "a side can't be dragged past the opposite one" {
  tab = open_with(separate_rooms)
  click_at(tab, 240, 100)
  drag(tab, (300, 120), (150, 120))
  expect tab.is_disabled("Undo")
}

test "stairs take a count, a riser and a direction" {
  tab = open_with(plan_of([room(0, 0, 36, 60, kind: staircase(6, :south))]))
  click_at(tab, 18, 25)
  tab.type("Steps", "2")
  enter(tab, "Riser", "7")
  tab.type("Down to", "East")
  expect cut_list(tab)[0].starts_with(`A1 Room at 0,0, step 1 3' 2" 5' 6"`)
  tab.type("Steps", "30")
  expect tab.has_text(css(".toasts"), `at least 4" deep`) and tab.value("Steps") == "2"
}
