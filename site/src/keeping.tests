// What becomes of a drawn seam when an area is edited.
import test_tabs { BrowserTab, css }
import ./driving { areas, click_at, drag, enter, open_with, paths, saved_plan }
import ./rules/sketches { pin, plan_of, room }

with test_tabs

const open_rooms =
  plan_of([room(0, 0, 120, 120), room(120, 0, 120, 120)], pins: [pin(:vertical, 120, 100)])

fn drawn_and_dashed(tab: BrowserTab) -> (List<Text>, List<Text>) {
  (paths(tab, ".seam:not(.forced)"), paths(tab, ".seam.forced"))
}

fn toasts(tab: BrowserTab) -> Text { tab.texts(css(".toasts")).join("") }

test "a seam outlasts the shortening of a room beside it" {
  tab = open_with(open_rooms)
  click_at(tab, 60, 60)
  enter(tab, "North to south", "8'")
  expect drawn_and_dashed(tab) == (["M120 0L120 96"], []) and toasts(tab).is_empty()
}

test "a seam outlasts its room's sliding along it" {
  tab = open_with(open_rooms)
  drag(tab, (180, 60), (180, 90))
  expect drawn_and_dashed(tab) == (["M120 30L120 120"], []) and toasts(tab).is_empty()
}

test "a seam goes with a word when its rooms part, and one Undo brings back both" {
  tab = open_with(open_rooms)
  drag(tab, (180, 60), (186, 60))
  expect areas(tab)[1] == "M126 0H246V120H126Z" and drawn_and_dashed(tab) == ([], [])
  expect toasts(tab).contains("That removed 1 seam, which had no floor left. Undo brings it back.")
  tab.click("Undo")
  expect saved_plan(tab) == open_rooms and tab.is_disabled("Undo")
}
