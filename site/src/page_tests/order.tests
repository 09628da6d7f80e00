// The length to order, and the figures beside it.
import test_tabs { css, open_tab }
import ../rules/sketches { plan_of, room }
import ./helpers { click_at, cut_list, enter, open_with, order_length }
import ./plans { ell_and_closet }

with test_tabs

test "an empty plan orders nothing" {
  tab = open_with(plan_of([]))
  expect order_length(tab) == `0"`
  expect tab.is_visible("Draw a room, and its pieces will be laid out here.")
  expect tab.is_visible("There's nothing to cut yet.")
}

test "a closet is cut from the notch of an L-shaped room" {
  tab = open_with(ell_and_closet)
  expect order_length(tab) == `17' 2"`
  expect tab.texts(css("#order-area")) == ["22.9 yd² off a 12' roll"]
  expect tab.texts(css(".order dd")) == ["15.5 yd²", "48%", `0"`]
  expect cut_list(tab) == [
    `A Room at 0,0 + Room at 0,100 10' 6" 17' 2" 0" 0" New length Cut to shape to spare B. `
      + `Corners (along, across): (0", 0") (8' 10", 0") (8' 10", 5' 10") (17' 2", 5' 10") `
      + `(17' 2", 10' 6") (0", 10' 6")`,
    `B Room at 200,0 5' 6" 4' 8" 8' 10" 0" Leftover of A`,
  ]
  expect tab.has_text(css(".cut-list header"), "2 pieces, 1 from leftovers.")
}

test "a fill strip isn't turned, though that would save carpet" {
  // Turned, the strip would lie across the roll and add only 2 feet.
  tab = open_with(plan_of([room(0, 0, 156, 120)]))
  expect cut_list(tab)[1] == `B Room at 0,0 2' 10' 6" 10' 6" 0" New length`
  expect order_length(tab) == "21'"
}

// README.md has this as its worked example.
test "a room of 15' by 20' in a new plan orders 41'" {
  tab = open_tab("/")
  tab.click("New")
  tab.click("Empty plan, in feet")
  click_at(tab, 240, 150)
  enter(tab, "West to east", "15")
  enter(tab, "North to south", "20")
  expect order_length(tab) == "41'"
  expect tab.texts(css("#order-area")) == ["54.7 yd² off a 12' roll"]
  expect tab.texts(css(".order dl div")) == ["Floor 33.4 yd²", "Extra 64%", "Seams 20'"]
  expect cut_list(tab)
    == [`A Room 1 12' 20' 6" 0" 0" New length`, `B Room 1 4' 20' 6" 20' 6" 0" New length`]
}
