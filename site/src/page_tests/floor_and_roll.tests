// How the pieces are drawn, on the floor and on the roll.
import test_tabs { css }
import ../rules/sketches { plan_of, room, staircase }
import ./helpers { open_with, paths, translation_of }
import ./plans { ell_and_closet }

with test_tabs

test "each room shows its size, and each letter lies on its own piece" {
  tab = open_with(ell_and_closet)

  // The foot of the L is too narrow for its label.
  expect tab.texts(css(".area-size")) == [`10' × 8' 4"`, `5' × 4' 2"`]
  expect translation_of(tab, ".names g:nth-child(1 of :has(.letter))") == "translate(60 50)"
  expect translation_of(tab, ".names g:nth-child(2 of :has(.letter))") == "translate(230 25)"
}

test "the roll shows each piece turned to the pile, inside its trim" {
  tab = open_with(ell_and_closet)
  expect paths(tab, ".waste") == ["M0 0H206V144H0Z"]
  expect tab.attribute(css("[data-cut=A] .trim"), "d") == "M0 0H106V126H0ZM100 70H206V126H100Z"
  expect tab.attribute(css("[data-cut=A] .kept"), "d") == "M3 3H103V123H3ZM103 73H203V123H103Z"
  expect tab.attribute(css("[data-cut=B] .trim"), "d") == "M106 0H162V66H106Z"
  expect tab.texts(css(".ruler text")) == ["4'", "8'", "12'", "16'"]
}

test "the roll shows each riser at the end of its step that's downstairs" {
  tab = open_with(plan_of([room(0, 0, 36, 20, kind: staircase(2, :south))]))
  expect tab.attribute(css("[data-cut=A1] .trim"), "d") == "M0 0H32V42H0Z"
  expect tab.attribute(css("[data-cut=A1] .kept"), "d") == "M11 3H21V39H11Z"
  expect tab.attribute(css("[data-cut=A2] .trim"), "d") == "M0 42H24V84H0Z"
  expect tab.attribute(css("[data-cut=A2] .kept"), "d") == "M3 45H13V81H3Z"
  tab.click(css("[data-pile=north]"))
  expect tab.attribute(css("[data-cut=A2] .kept"), "d") == "M11 45H21V81H11Z"
}

test "the roll's pile points along it, and its ruler reads true" {
  tab = open_with(ell_and_closet)
  expect tab.attribute(css("#roll-pile"), "patternTransform")?.ends_with("rotate(90)") == true
  expect translation_of(tab, ".ruler g:last-child") == "translate(192 0)"
  expect translation_of(tab, ".core") == "translate(206 0)"
}

test "pointing at a piece on the roll lights it on the floor and in the list" {
  tab = open_with(ell_and_closet)
  tab.hover(css("[data-cut=B]"))
  expect tab.attribute(css(".piece.lit"), "data-piece") == "B"
  expect tab.texts(css("tr.lit .swatch")) == ["B"]
}
