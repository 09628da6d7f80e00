// How the page fits a laptop and a phone.
import test_tabs { css, open_tab }
import ./devices { Screen }
import ./helpers { click_at }

with test_tabs

test "the plan, the roll and the order all fit on a laptop's first screen" {
  tab = open_tab("/")
  for part in ["#floor", "#roll", "#order-length"] {
    box = tab.bounding_box(css(part))
    expect box.y + box.height <= 800.0
  }
}

test "nothing spills off a phone's screen" {
  tab = open_tab("/")
  Screen.small_phone.show(tab)
  click_at(tab, 138, 20)
  expect tab.is_visible(css(".inspector"))
  for part in ["html", ".top-bar", ".tools", ".inspector", ".order"] {
    expect not tab.overflows_horizontally(css(part))
  }
}
