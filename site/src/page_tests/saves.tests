// The plan that the browser keeps, and that all of its tabs share.
import json
import test_tabs { css, open_blank_tab, open_tab }
import ../rules/sketches { plan_of, room }
import ./helpers { click_at, drag, open_with, order_length, point, pull, seams }
import ./plans { wide_room_and_hall }

with test_tabs

test "two tabs that take turns keep each other's work" {
  first = open_with(wide_room_and_hall)
  second = open_tab("/")
  drag(first, (138, 100), (90, 100))
  second.click(css("[data-pile=north]"))
  expect first.is_visible("Pile runs north") and seams(second) == ["M90 0L90 240"]
}

test "another tab's change ends a drag, and can't be undone from here" {
  tab = open_with(wide_room_and_hall)
  click_at(tab, 138, 100)
  pull(tab, (138, 100), (90, 100))
  tab.store(:local, "plan", json.encode(plan_of([room(0, 0, 100, 114)])))
  point(tab, 60, 100)
  tab.pointer_up()
  expect (seams(tab), order_length(tab)) == ([], "10'")
  expect tab.is_disabled("Undo")
}

test "work goes on when the browser can't save it" {
  tab = open_with(wide_room_and_hall)
  tab.set_storage_full(true)
  drag(tab, (138, 100), (90, 100))
  expect seams(tab) == ["M90 0L90 240"]
}

test "a damaged save is reported" {
  tab = open_blank_tab()
  tab.store(:local, "plan", "\{")
  tab.visit("/")
  expect tab.has_text(css(".alert"), "couldn't be read")
}

test "a damaged save can be downloaded" {
  tab = open_blank_tab()
  tab.store(:local, "plan", `{"units":"imp`)
  tab.visit("/")
  tab.click("Download what was saved")
  expect tab.downloads().map(file => file.text()) == [`{"units":"imp`]
}
