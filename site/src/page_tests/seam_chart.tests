// The chart of other places for the selected seam.
import test_tabs { css, wait }
import ./helpers { click_at, open_with, order_length, seams }
import ./plans { walked_suite }

with test_tabs

test "the chart finds a place for a seam that's as cheap, and out of the walkway" {
  tab = open_with(walked_suite)
  click_at(tab, 138, 100)
  wait(1s)

  // The room reaches 183, under its door. So west of 45 the roll forces a second seam, which is in
  // the walkway, and from 60 on this one is.
  walked = [42, 45, 54, 60, 138].map(at => tab.count(css(".bar.walked[data-at='{at}']")))
  expect walked == [1, 0, 0, 1, 1]
  expect tab.texts(css("[data-goal] small")) == List.filled(2, "21' to order 2' in traffic")
  tab.click(css("[data-goal=least_traffic]"))
  expect (seams(tab)[0], order_length(tab)) == ("M54 0L54 120", "21'")
  expect tab.is_disabled(css("[data-goal=least_traffic]"))
}

test "a taller bar in the chart takes more roll, and a click on it moves the seam" {
  tab = open_with(walked_suite)
  click_at(tab, 138, 100)
  wait(1s)
  expect [90, 138].map(at => tab.attribute(css(".bar[data-at='{at}']"), "height"))
    == [some("40"), some("10")]
  tab.click(css(".bar[data-at='90']"))
  expect (seams(tab)[0], order_length(tab)) == ("M90 0L90 120", `31' 6"`)
}
