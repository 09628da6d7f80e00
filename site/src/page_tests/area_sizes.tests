// Which side moves when a size is typed.
import test_tabs { css, open_tab }
import ../rules/sketches { plan_of, room }
import ./helpers { areas, click_at, cut_list, enter, open_with, order_length, seams, warnings }
import ./plans { rooms_and_a_seam }

with test_tabs

const side_by_side = plan_of([room(0, 0, 120, 120), room(126, 0, 120, 120)])

test "a size is refused if one side has a doorway in the way and the other would lose its wall" {
  tab = open_tab("/")
  click_at(tab, 290, 30)
  enter(tab, "West to east", `11' 6"`)
  expect (order_length(tab), cut_list(tab).size) == ("83'", 21)
  expect tab.has_text(css(".toasts"), "That would open it into “Main bedroom”.")
  expect tab.value("West to east") == "11'" and tab.is_disabled("Undo")
}

test "a room grows to the west if it would lose its wall to the east" {
  tab = open_with(side_by_side)
  click_at(tab, 60, 60)
  enter(tab, "West to east", `10' 6"`)
  expect areas(tab) == ["M-6 0H120V120H-6Z", "M126 0H246V120H126Z"]
  expect cut_list(tab) == [
    `A Room at 0,0 11' 10' 6" 0" 0" New length`,
    `B Room at 126,0 10' 6" 10' 6" 10' 6" 0" New length`,
  ]
  expect seams(tab).is_empty() and order_length(tab) == "21'"
}

test "a room grows to the east if that leaves some of the wall" {
  tab = open_with(side_by_side)
  click_at(tab, 60, 60)
  enter(tab, "West to east", `10' 4"`)
  expect areas(tab) == ["M0 0H124V120H0Z", "M126 0H246V120H126Z"]
  expect cut_list(tab)[0].starts_with(`A Room at 0,0 10' 10" 10' 6"`) and seams(tab).is_empty()
}

test "a narrower room keeps its door to the east, by moving its west side" {
  tab = open_tab("/")
  click_at(tab, 290, 30)
  enter(tab, "West to east", `10' 8"`)
  expect (cut_list(tab).size, warnings(tab)) == (21, [])
  expect areas(tab)[3] == "M196 -12H324V108H196Z"
  expect cut_list(tab)[5].starts_with(`F Bedroom 11' 5" 10' 9"`)
}

test "a shorter room keeps its door to the south, by moving its north side" {
  tab = open_tab("/")
  click_at(tab, 290, 30)
  enter(tab, "North to south", `9' 8"`)
  expect (cut_list(tab).size, warnings(tab)) == (21, [])
  expect areas(tab)[3] == "M192 -8H324V108H192Z"
  expect cut_list(tab)[5].starts_with(`F Bedroom 11' 9" 10' 5"`)
}

test "a hall with a door at each end gives up the east one, and can grow back to it" {
  tab = open_tab("/")
  click_at(tab, 290, 152)
  enter(tab, "West to east", "15'")
  expect areas(tab)[2] == "M192 114H372V156H192Z"
  expect tab.has_text(css(".warnings"), "A doorway doesn't join two rooms.")
  enter(tab, "West to east", `15' 6"`)
  expect areas(tab)[2] == "M192 114H378V156H192Z"
  expect (order_length(tab), cut_list(tab).size, warnings(tab)) == ("83'", 21, [])
}

test "a room takes a name and measured sizes, and grows away from its neighbor" {
  tab = open_with(rooms_and_a_seam)
  click_at(tab, 60, 60)
  enter(tab, "Name", "  Den ")
  enter(tab, "North to south", "10 7")
  enter(tab, "West to east", "11'")
  expect areas(tab)[0] == "M-12 0H120V127H-12Z" and tab.value("North to south") == `10' 7"`
  expect cut_list(tab)[0].starts_with(`A Den 11' 6" 11' 1"`)
}
