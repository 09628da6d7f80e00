// The seams that the roll's width or a thin wall forces.
import test_tabs { css }
import ../rules/sketches { pin, plan_of, room }
import ./helpers {
  areas, click_at, cut_list, dashed_seams, drag, enter, open_with, order_length, seams, warnings,
}

with test_tabs

test "a wide room is drawn as two pieces, with a seam where the roll runs out" {
  tab = open_with(plan_of([room(0, 0, 180, 240)]))
  expect tab.attribute(css("[data-piece=A] .carpet"), "d") == "M0 0H138V240H0Z"
  expect tab.attribute(css("[data-piece=B] .carpet"), "d") == "M138 0H180V240H138Z"
  expect dashed_seams(tab) == ["M138 0L138 240"]
}

test "a wider roll and less trim do away with a seam" {
  tab = open_with(plan_of([room(0, 0, 178, 120)]))
  enter(tab, "Roll width", "15")
  expect seams(tab) == ["M174 0L174 120"]
  expect warnings(tab) == [`Piece B is only 4" wide, which is hard to seam.`]
  enter(tab, "Trim on each edge", "1")
  expect (seams(tab), order_length(tab)) == ([], `10' 2"`)
  enter(tab, "Roll width", "2")
  expect tab.is_visible("It can be from 6' to 50'.") and tab.value("Roll width") == "15'"
}

test "a wall that's too thin for the trim on both sides gets a seam in its doorway" {
  areas = [room(0, 0, 60, 100), room(60, 0, 4, 30, kind: :doorway), room(64, 0, 40, 100)]
  tab = open_with(plan_of(areas))
  expect dashed_seams(tab) == ["M62 0L62 30"]
  expect cut_list(tab) == [
    `A Room at 0,0 5' 8" 8' 10" 0" 0" New length`,
    `B Room at 64,0 4' 8' 10" 0" 5' 8" Leftover of A`,
  ]
  enter(tab, "Trim on each edge", "2")
  expect seams(tab).is_empty() and cut_list(tab).size == 1
  enter(tab, "Trim on each edge", "3")
  drag(tab, (62, 15), (30, 15))
  expect seams(tab) == ["M30 0L30 100", "M62 0L62 30"]
}

test "a seam that's removed comes back if the roll needs it" {
  tab = open_with(plan_of([room(0, 0, 180, 100)], pins: [pin(:vertical, 90, 50)]))
  click_at(tab, 90, 50)
  tab.press("delete")
  tab.press("delete")
  expect dashed_seams(tab) == ["M138 0L138 100"] and areas(tab).size == 1
  tab.press("ctrl+z")
  expect seams(tab) == ["M90 0L90 100"]
}
