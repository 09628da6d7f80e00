// Adding, dragging and removing seams.
import test_tabs { css }
import ../rules/sketches { pin, plan_of, room }
import ./helpers { click_at, drag, open_with, order_length, point, pull, seams }
import ./plans { separate_rooms, wide_room_and_hall }

with test_tabs

test "the order follows a dashed seam as it's dragged" {
  tab = open_with(wide_room_and_hall)
  expect (seams(tab), order_length(tab)) == (["M138 0L138 240"], "41'")

  // Both strips are now 96 wide, so the hall fits beside neither.
  pull(tab, (138, 100), (90, 100))
  expect (order_length(tab), tab.texts(css("#order-change"))) == (`51' 6"`, [`10' 6" more`])

  // This leaves too much for one strip, so the roll forces another seam.
  point(tab, 30, 100)
  tab.pointer_up()
  expect seams(tab) == ["M30 0L30 240", "M168 0L168 240"]
  expect (order_length(tab), tab.count(css("#order-change"))) == ("41'", 0)
}

test "a seam that's dragged off the floor stays where it last had some" {
  tab = open_with(wide_room_and_hall)
  pull(tab, (138, 100), (90, 100))
  point(tab, -30, 100)
  tab.pointer_up()
  expect seams(tab) == ["M90 0L90 240"]
}

test "a seam runs through an open doorway, and stops there once it's dragged past" {
  areas = [room(0, 0, 120, 100), room(42, 100, 30, 6, kind: :doorway), room(0, 106, 120, 100)]
  tab = open_with(plan_of(areas, pins: [pin(:vertical, 60, 50)]))
  expect seams(tab) == ["M60 0L60 206"]
  drag(tab, (60, 150), (90, 150))
  expect seams(tab) == ["M90 106L90 206"]
}

test "a right click on a seam changes nothing, and doesn't spoil the next drag" {
  tab = open_with(wide_room_and_hall)
  point(tab, 138, 100)
  tab.right_click(css("#floor"))
  expect tab.is_disabled("Undo")
  drag(tab, (138, 100), (90, 100))
  expect seams(tab) == ["M90 0L90 240"]
}

test "a click adds a seam along the pile, but only on the floor" {
  tab = open_with(separate_rooms)
  tab.click("Seam")
  click_at(tab, 150, 60)
  expect tab.has_text(css(".toasts"), "A seam needs floor on both sides.")
  click_at(tab, 240, 60)
  expect seams(tab) == ["M30 0L30 120", "M240 0L240 240"]
}

test "cross seams divide only the fill strip, and save carpet" {
  tab = open_with(plan_of([room(0, 0, 180, 240)]))
  for y in [81, 159] {
    tab.click("Seam")
    drag(tab, (150, y), (175, y + 4))
  }

  expect seams(tab) == ["M138 0L138 240", "M138 81L180 81", "M138 159L180 159"]

  // That's 246 for the wide piece, and 87 for the three short ones side by side.
  expect order_length(tab) == `27' 9"`
}
