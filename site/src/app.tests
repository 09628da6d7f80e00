import test_tabs { css, open_tab }
import ./driving { open_with, paths }
import ./rules/sketches { plan_of, room }

with test_tabs

test "a wide room is drawn as two pieces, with a seam where the roll runs out" {
  tab = open_with(plan_of([room(0, 0, 180, 240)]))
  expect tab.attribute(css("[data-piece=A] .carpet"), "d") == "M0 0H138V240H0Z"
  expect tab.attribute(css("[data-piece=B] .carpet"), "d") == "M138 0H180V240H138Z"
  expect paths(tab, ".seam.forced") == ["M138 0L138 240"]
}
