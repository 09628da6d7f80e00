// The page as a whole. Each rule's page tests are in page_tests/.
import test_tabs { css, open_tab, role }
import ./page_tests/helpers { open_with }
import ./page_tests/plans { wide_den }

with test_tabs

test "the page survives being used at random" {
  set_time_limit(120s)
  open_tab("/").run_random_steps(80)
}

test "both examples start with a seam to drag out of a walkway" {
  tab = open_tab("/")
  expect tab.has_text(css(".crossing:not(.mild)"), "Main bedroom")
  tab.click("New")
  tab.click("Example: apartment, in meters")
  expect tab.has_text(css(".crossing:not(.mild)"), "Living room")
}

test "the help opens and closes" {
  tab = open_with(wide_den)
  tab.click("How it works")
  expect tab.is_visible(role(:dialog))
  tab.press("escape")
  expect not tab.is_visible(role(:dialog))
}
