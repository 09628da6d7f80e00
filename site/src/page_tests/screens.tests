import test_tabs { css, open_tab }
import ./devices { Screen }
import ./helpers { click_at }

with test_tabs

test "the plan, the roll and the order all fit on a laptop's first screen" {
  tab = open_tab("/")
  for part in ["#floor", "#roll", "#order-length"] {
    box = tab.bounding_box(css(part))
    expect box.y + box.height <= 800.0
  }
}

test "nothing spills off a phone's screen" {
  tab = open_tab("/")
  Screen.small_phone.show(tab)
  click_at(tab, 138, 20)
  expect tab.is_visible(css(".inspector"))
  for part in ["html", ".top-bar", ".tools", ".inspector", ".order"] {
    expect not tab.overflows_horizontally(css(part))
  }
}

test "a printout has the drawings and every cut, but no tools" {
  tab = open_tab("/")
  expect tab.is_visible(css(".tools"))
  tab.set_printing(true)
  expect tab.is_visible(css("#floor")) and tab.is_visible(css("#roll"))
  expect tab.texts(css(".swatch")).size == 21 and not tab.is_visible(css(".tools"))
}
