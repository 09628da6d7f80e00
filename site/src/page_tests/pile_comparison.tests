// The buttons that say what each pile would take.
import test_tabs { css, open_tab }
import ../rules/sketches { plan_of, room, turned }
import ./helpers { comparison, open_with, order_length, seams, set_repeats }

with test_tabs

test "each pile's button shows what it would take, and turns every piece" {
  tab = open_with(plan_of([room(0, 0, 180, 120)]))
  expect comparison(tab) == ["21'", "21'", `15' 6"`, `15' 6"`]
  expect tab.attribute(css("#floor-pile"), "patternTransform")?.ends_with("rotate(180)") == true
  tab.click(css("[data-pile=west]"))
  expect (order_length(tab), seams(tab)) == (`15' 6"`, [])
  expect tab.texts(css("#order-change")) == [`5' 6" less`]
  expect comparison(tab) == ["21'", "21'", `15' 6"`, `15' 6"`]
  expect tab.attribute(css("#floor-pile"), "patternTransform")?.ends_with("rotate(270)") == true
}

test "the pile comparison gives the lengths that choosing those piles does" {
  tab = open_tab("/")
  expect order_length(tab) == "83'"
  set_repeats(tab, "18", "18")
  compared = comparison(tab)
  for at, pile in ["north", "south", "west", "east"] {
    tab.click(css("[data-pile={pile}]"))
    expect order_length(tab) == compared[at] and comparison(tab) == compared
  }
}

// Two L shapes only nest one inside the other if one of them is turned round.
test "when an area has its own pile, opposite piles can take different lengths" {
  set_time_limit(2m)
  kept = [room(0, 0, 138, 40), room(0, 40, 60, 100)].map(area => turned(area, :south))
  tab = open_with(plan_of([room(200, 0, 138, 40), room(200, 40, 60, 100)] + kept))
  compared = comparison(tab)
  expect compared[..2] == ["16'", `24' 4"`]
  for at, pile in ["north", "south", "west", "east"] {
    tab.click(css("[data-pile={pile}]"))
    expect order_length(tab) == compared[at] and comparison(tab) == compared
  }
}
