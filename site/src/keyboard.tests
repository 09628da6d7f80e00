// These only press keys, and get about by Tab, where other tests put the focus where they need it.
import test_tabs { BrowserTab, css }
import ./driving { open_with, paths }
import ./rules/sketches { pin, plan_of, room }

with test_tabs

fn tab_to(tab: BrowserTab, target: Str) {
  for _ in 0..60 {
    if tab.is_focused(target) { return }
    tab.press("tab")
  }

  panic("Tab never gets there")
}

test "a walkway can be drawn" {
  tab = open_with(plan_of([room(0, 0, 180, 120)]))
  tab_to(tab, css("#floor"))
  tab.press("w")
  tab.press("enter")
  expect paths(tab, ".walkways") == ["M90 60L150 60"]
  expect paths(tab, ".busy") == ["M138 45L138 75"]
}

test "a room's size can be reached, though there's a seam after it" {
  tab = open_with(plan_of([room(0, 0, 100, 120)], pins: [pin(:vertical, 50, 50)]))
  tab_to(tab, css(".area"))
  tab.press("enter")
  tab_to(tab, css(".inspector .field:first-of-type input"))
  expect tab.texts(css(".inspector h2")) == ["Room at 0,0"]
}
