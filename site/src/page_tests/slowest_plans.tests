// Whatever plan the page has taken, it can open again. These are the slowest that we know of, and
// it's the time limit that fails them.
import json
import test_tabs { BrowserTab, css }
import ../rules/plan { Plan }
import ../rules/sketches { half_drop, patterned, pin, plan_of, room, staircase, walkway }
import ./helpers { open_with, order_length }

with test_tabs

// The page reads this as it does a save. A test waits only 30 s for a load, whatever its own limit.
fn show(plan: Plan) -> BrowserTab {
  tab = open_with(plan_of([]))
  tab.store(:local, "plan", json.encode(plan))
  tab
}

test "a hundred seams that each cross a hundred rooms don't stop the page from opening" {
  set_time_limit(3m)
  rooms = List.filled_by(100, at => room(0, 24 * at, 2400, 24))
  tab = show(plan_of(rooms, pins: List.filled_by(100, at => pin(:vertical, 20 + 23 * at, 5))))
  expect (order_length(tab), tab.count(css(".swatch"))) == ("5213'", 101)
}

test "the plan that takes the longest roll opens" {
  set_time_limit(3m)
  var plan =
    plan_of(List.filled_by(64, at => room(at % 8 * 2400 - 9600, at / 8 * 2400 - 9600, 2400, 2400)))
  plan.set_roll_width(72)
  plan.set_trim(20)
  tab = show(plan)

  // Each strip has 32" of floor, and takes 19,240" of the roll.
  expect (order_length(tab), tab.count(css(".swatch"))) == ("962000'", 600)
  expect tab.count(css(".printed-row")) <= 1000 and tab.count(css(".ruler text")) < 50_000
}

type Extreme = most_steps | ragged_edges | thin_walls | one_piece_in_tatters

fn Extreme.plan(self) -> Plan {
  walkways = List.filled_by(100, at => walkway(0, 24 * at, 2400, 2400 - 20 * at))
  match self {
    :most_steps => plan_of(
      List.filled_by(100, at => room(60 * at, 0, 42, 130, kind: staircase(19, :south))),
      pins: List.filled_by(100, at => pin(:vertical, 60 * at + 9, 3)),
      walkways: walkways,
    )
    :ragged_edges => plan_of(
      List.filled_by(100, at => room(37 * at % 200, 24 * at, 2200, 24)),
      pins: List.filled_by(100, at => pin(:vertical, 210 + 20 * at, 5)),
      walkways: walkways,
    )
    :thin_walls =>
      plan_of(List.filled_by(99, at => room(20, 24 * at, 2380, 20)) + [room(0, 0, 20, 2400)])

    // The carpet gets round every seam, by way of the room at the south.
    :one_piece_in_tatters => plan_of(
      List.filled_by(49, at => room(0, 24 * at, 2400, 24))
        + List.filled_by(50, at => room(48 * at + 10, 1176, 10, 10))
        + [room(0, 1186, 2400, 20)],
      pins: List.filled_by(50, at => pin(:vertical, 48 * at + 30, 5)),
    )
  }
}

test "a full plan of steps, ragged edges, thin walls or tatters opens" {
  set_time_limit(3m)
  tab = show(each(Extreme.all).plan())
  expect tab.count(css(".area")) == 100 and tab.count(css(".alert")) == 0
}

// A repeat of 23" across leaves a full width for each strip, so these stay within the limit.
test "a full plan of steps, ragged edges, thin walls or tatters opens with a pattern" {
  set_time_limit(5m)
  tab = show(patterned(each(Extreme.all).plan(), pattern: half_drop(70, 23)))
  expect tab.count(css(".area")) == 100 and tab.count(css(".alert")) == 0
}
