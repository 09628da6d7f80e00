// Plans that have more pieces than the page can work out in good time.
import json
import test_tabs { css, open_blank_tab }
import ./driving { enter, open_file, open_with, order_length, saved_plan, toasts }
import ./rules/plan { Plan }
import ./rules/sketches { plan_of, room, wide_flights }

with test_tabs

const too_many = "That would make over 2,000 pieces, with the pile running one way or the other."
const den = plan_of([room(0, 0, 100, 100)])

test "three wide flights open, but not on a narrower roll" {
  set_time_limit(2m)
  tab = open_with(den)
  open_file(tab, "three.json", wide_flights(3))
  expect tab.has_text(css(".cut-list header"), "1,620 pieces")
  enter(tab, "Roll width", "6'")
  expect toasts(tab).contains(too_many)
  expect tab.value("Roll width") == "12'" and saved_plan(tab) == wide_flights(3)
}

test "a file of four is refused, even if its own pile would make few pieces" {
  set_time_limit(2m)
  var plan = wide_flights(4)
  plan.pile = each(:east, :south)
  tab = open_with(den)
  open_file(tab, "four.json", plan)
  expect toasts(tab).contains(too_many) and saved_plan(tab) == den
}

test "a file of a hundred is refused, and a reload shows the plan from before" {
  set_time_limit(2m)
  tab = open_with(den)
  open_file(tab, "hundred.json", wide_flights(100, columns: 4))
  expect toasts(tab).contains(too_many)
  tab.reload()
  expect order_length(tab) == `8' 10"` and tab.stored(:local, "replaced") is none
}

test "a save of a hundred is set aside, and can be downloaded" {
  set_time_limit(2m)
  hundred = wide_flights(100, columns: 4)
  tab = open_with(hundred)
  expect order_length(tab) == "84'" and tab.has_text(css(".alert"), "has over 2,000 pieces")
  tab.click("Download what was saved")
  expect tab.downloads().map(file => file.text()) == [json.encode(hundred)]
  tab.click(css("[data-pile=north]"))
  expect tab.stored(:local, "plan.unread") == json.encode(hundred) and tab.count(css(".alert")) == 0
}

test "so can a damaged save" {
  tab = open_blank_tab()
  tab.store(:local, "plan", `{"units":"imp`)
  tab.visit("/")
  tab.click("Download what was saved")
  expect tab.downloads().map(file => file.text()) == [`{"units":"imp`]
}
