import test_tabs { css, open_tab }
import ./page_tests/helpers {
  cut_list, dashed_seams, open_with, order_length, paths, translation_of,
}
import ./rules/sketches { plan_of, room, staircase }

with test_tabs

test "a wide room is drawn as two pieces, with a seam where the roll runs out" {
  tab = open_with(plan_of([room(0, 0, 180, 240)]))
  expect tab.attribute(css("[data-piece=A] .carpet"), "d") == "M0 0H138V240H0Z"
  expect tab.attribute(css("[data-piece=B] .carpet"), "d") == "M138 0H180V240H138Z"
  expect dashed_seams(tab) == ["M138 0L138 240"]
}

// The L is 126 by 206 with its trim, and has a notch of 70 by 100. The closet is 66 by 56.
const ell_and_closet = plan_of([room(0, 0, 120, 100), room(0, 100, 50, 100), room(200, 0, 60, 50)])

test "a closet is cut from the notch of an L-shaped room" {
  tab = open_with(ell_and_closet)
  expect order_length(tab) == `17' 2"`
  expect tab.texts(css("#order-area")) == ["22.9 yd² off a 12' roll"]
  expect tab.texts(css(".order dd")) == ["15.5 yd²", "48%", `0"`]
  expect cut_list(tab) == [
    `A Room at 0,0 + Room at 0,100 10' 6" 17' 2" 0" 0" New length Cut to shape to spare B. `
      + `Corners (along, across): (0", 0") (8' 10", 0") (8' 10", 5' 10") (17' 2", 5' 10") `
      + `(17' 2", 10' 6") (0", 10' 6")`,
    `B Room at 200,0 5' 6" 4' 8" 8' 10" 0" Leftover of A`,
  ]
  expect tab.has_text(css(".cut-list header"), "2 pieces, 1 from leftovers.")
}

test "the roll shows each piece turned to the pile, inside its trim" {
  tab = open_with(ell_and_closet)
  expect paths(tab, ".waste") == ["M0 0H206V144H0Z"]
  expect tab.attribute(css("[data-cut=A] .trim"), "d") == "M0 0H106V126H0ZM100 70H206V126H100Z"
  expect tab.attribute(css("[data-cut=A] .kept"), "d") == "M3 3H103V123H3ZM103 73H203V123H103Z"
  expect tab.attribute(css("[data-cut=B] .trim"), "d") == "M106 0H162V66H106Z"
  expect tab.texts(css(".ruler text")) == ["4'", "8'", "12'", "16'"]
}

test "each step is listed with its riser" {
  tab = open_with(plan_of([room(0, 0, 36, 20, kind: staircase(2, :south))]))
  expect cut_list(tab) == [
    `A1 Room at 0,0, step 1 3' 6" 2' 8" 0" 0" New length`,
    `A2 Room at 0,0, step 2 3' 6" 2' 0" 3' 6" New length`,
  ]
}

test "the roll shows each riser at the end of its step that's downstairs" {
  tab = open_with(plan_of([room(0, 0, 36, 20, kind: staircase(2, :south))]))
  expect tab.attribute(css("[data-cut=A1] .trim"), "d") == "M0 0H32V42H0Z"
  expect tab.attribute(css("[data-cut=A1] .kept"), "d") == "M11 3H21V39H11Z"
  expect tab.attribute(css("[data-cut=A2] .trim"), "d") == "M0 42H24V84H0Z"
  expect tab.attribute(css("[data-cut=A2] .kept"), "d") == "M3 45H13V81H3Z"
  tab.click(css("[data-pile=north]"))
  expect tab.attribute(css("[data-cut=A2] .kept"), "d") == "M11 45H21V81H11Z"
}

test "pointing at a piece on the roll lights it on the floor and in the list" {
  tab = open_with(ell_and_closet)
  tab.hover(css("[data-cut=B]"))
  expect tab.attribute(css(".piece.lit"), "data-piece") == "B"
  expect tab.texts(css("tr.lit .swatch")) == ["B"]
}

test "an empty plan orders nothing" {
  tab = open_with(plan_of([]))
  expect order_length(tab) == `0"`
  expect tab.is_visible("Draw a room, and its pieces will be laid out here.")
  expect tab.is_visible("There's nothing to cut yet.")
}

test "the page survives being used at random" {
  set_time_limit(120s)
  open_tab("/").run_random_steps(80)
}

test "each room shows its size, and each letter lies on its own piece" {
  tab = open_with(ell_and_closet)

  // The foot of the L is too narrow for its label.
  expect tab.texts(css(".area-size")) == [`10' × 8' 4"`, `5' × 4' 2"`]
  expect translation_of(tab, ".names g:nth-child(1 of :has(.letter))") == "translate(60 50)"
  expect translation_of(tab, ".names g:nth-child(2 of :has(.letter))") == "translate(230 25)"
}

test "the roll's pile points along it, and its ruler reads true" {
  tab = open_with(ell_and_closet)
  expect tab.attribute(css("#roll-pile"), "patternTransform")?.ends_with("rotate(90)") == true
  expect translation_of(tab, ".ruler g:last-child") == "translate(192 0)"
  expect translation_of(tab, ".core") == "translate(206 0)"
}
