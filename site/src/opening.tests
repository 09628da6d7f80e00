// Whatever plan the page has taken, it can open again. These are the slowest that we know of, and
// it's the time limit that fails them.
import test_tabs { css }
import ./driving { open_with, order_length }
import ./rules/sketches { pin, plan_of, room }

with test_tabs

test "a hundred seams that each cross a hundred rooms don't stop the page from opening" {
  set_time_limit(90s)
  rooms = List.filled_by(100, at => room(0, 24 * at, 2400, 24))
  tab = open_with(plan_of(rooms, pins: List.filled_by(100, at => pin(:vertical, 20 + 23 * at, 5))))
  expect (order_length(tab), tab.count(css(".swatch"))) == ("5213'", 101)
}

test "nor does the longest roll" {
  set_time_limit(90s)
  var plan =
    plan_of(List.filled_by(64, at => room(at % 8 * 2400 - 9600, at / 8 * 2400 - 9600, 2400, 2400)))
  (plan.roll_width, plan.trim) = (72, 20)
  tab = open_with(plan)

  // Each strip has 32" of floor, and takes 19,240" of the roll.
  expect (order_length(tab), tab.count(css(".swatch"))) == ("962000'", 600)
}
