// New, Open and Download.
import test_tabs { BrowserTab, css, open_tab }
import ../rules/sketches { pin, plan_of, room }
import ./helpers { areas, cut_list, drag, open_file, open_with, order_length, saved_plan, seams }

with test_tabs

const den = plan_of([room(600, 600, 180, 120)], pins: [pin(:vertical, 690, 650)])

test "a new plan can be in meters, and Undo brings back the old one, in view" {
  tab = open_with(den)
  tab.click("New")
  tab.click("Empty plan, in meters")
  drag(tab, (100, 100), (550, 420))
  expect cut_list(tab) == [
    "A Room 1 4.00 m 3.30 m 0 cm 0 cm New length",
    "B Room 1 70 cm 3.30 m 3.30 m 0 cm New length",
  ]
  expect tab.texts(css("#order-area")) == ["26.4 m² off a 4.00 m roll"]

  tab.click("Undo")
  tab.click("Undo")
  drag(tab, (690, 620), (660, 620))
  expect (seams(tab), order_length(tab)) == (["M660 600L660 720"], "21'")
}

test "a plan that an example replaced can be brought back after a reload" {
  tab = open_with(den)
  tab.click("New")
  tab.click("Example: apartment, in meters")
  tab.reload()
  tab.click("New")
  tab.click("Bring back “Room at 600,600”, 1 area")
  expect (areas(tab), seams(tab)) == (["M600 600H780V720H600Z"], ["M690 600L690 720"])
}

type Replacement = empty_plan | example | file

fn Replacement.make(self, tab: BrowserTab) {
  if self == :file {
    return open_file(tab, "hall.json", plan_of([room(0, 0, 40, 200)]))
  }

  tab.click("New")
  tab.click(if self == :example { "Example: upstairs, in feet" } else { "Empty plan, in feet" })
}

test "whatever replaces a plan, and then replaces that, it can be brought back without Undo" {
  set_time_limit(5m)
  first = open_with(den)
  second = open_tab("/")
  each(Replacement.all).make(second)
  each(Replacement.all).make(first)
  second.close()
  first.reload()
  first.click("New")
  first.click("Bring back “Room at 600,600”, 1 area")
  expect saved_plan(first) == den
}

test "a plan that's downloaded opens in another browser" {
  tab = open_with(den)
  tab.click("Download")
  other = open_tab("/", browser: "office")
  other.add_file("den.json", "application/json", tab.downloads()[0].body)
  other.type(css("input[type=file]"), "den.json")
  expect (areas(other), seams(other)) == (["M600 600H780V720H600Z"], ["M690 600L690 720"])
}

test "a file that isn't a plan is refused" {
  tab = open_with(den)
  tab.add_file("notes.json", "application/json", `{"areas": 3}`.bytes)
  tab.type(css("input[type=file]"), "notes.json")
  expect tab.has_text(css(".toasts"), "“notes.json” isn't a plan that this page can open.")
  expect areas(tab).size == 1 and tab.is_disabled("Undo")
}
