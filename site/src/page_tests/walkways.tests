// Drawing walkways, and the seams that they cross.
import test_tabs { css }
import ../rules/sketches { plan_of, room, walkway }
import ./helpers { click_at, drag, open_with, paths, selection }
import ./plans { separate_rooms, walked_suite }

with test_tabs

test "a route is drawn a leg at a time, and bends at a joint" {
  tab = open_with(separate_rooms)
  tab.click("Walkway")
  click_at(tab, 90, 60)
  expect tab.has_text(css(".toasts"), "Drag from one end of the walkway to the other.")
  drag(tab, (6, 60), (90, 60))
  drag(tab, (94, 63), (90, 108))
  expect paths(tab, ".walkways") == ["M6 60L90 60M90 60L90 108"]
  expect paths(tab, ".busy") == ["M30 45L30 75"]

  tab.click("Select")
  drag(tab, (90, 60), (60, 60))
  drag(tab, (75, 84), (90, 84))
  expect paths(tab, ".walkways") == ["M6 60L60 60M75 60L105 108"]
}

test "a seam leaves the list of those in traffic when it's dragged out of the walkway" {
  tab = open_with(walked_suite)
  expect tab.texts(css(".crossing")) == [`A | B Room at 0,0 2' 6"`, "B | C Room at 180,48 2'"]
  expect tab.texts(css("#busy-total")) == [`4' 6" in all`]
  expect paths(tab, ".busy") == ["M138 45L138 75", "M183 48L183 72"]
  expect paths(tab, ".busy.mild") == ["M183 48L183 72"]
  expect tab.texts(css(".crossing.mild b")) == ["B | C"]
  expect tab.texts(css(".order dd"))[2] == "12'"
  drag(tab, (138, 100), (48, 100))
  expect tab.texts(css(".crossing")) == ["B | C Room at 180,48 2'"]
}

test "a seam can be selected from the list of those in traffic" {
  tab = open_with(walked_suite)
  tab.click(css(".crossing", showing: "A | B"))
  expect selection(tab) == ["Seam A | B"]
  expect paths(tab, ".chosen .run") == ["M138 0L138 120"]
}

test "the page says that no seam is walked on, but only once a walkway is marked" {
  clear = "No seam crosses a walkway."
  expect open_with(plan_of([room(0, 0, 99, 99)], walkways: [walkway(9, 9, 80, 80)]))
    .is_visible(clear)
  expect not open_with(plan_of([room(0, 0, 99, 99)])).is_visible(clear)
}
