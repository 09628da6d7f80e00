// What becomes of typing when the person goes elsewhere without pressing Enter.
import test_tabs { BrowserTab, css }
import ./driving { areas, open_with, tap_at }
import ./rules/sketches { plan_of, room }

with test_tabs

const far_apart = plan_of([room(0, 0, 100, 100), room(200, 0, 100, 100)])

fn selection(tab: BrowserTab) -> List<Text> { tab.texts(css(".inspector h2")) }

test "a size that's typed goes to its own room, when a finger taps another" {
  tab = open_with(far_apart)
  tap_at(tab, 50, 50)
  tab.type("West to east", "10'")
  tap_at(tab, 250, 50)
  expect areas(tab) == ["M0 0H120V100H0Z", "M200 0H300V100H200Z"]
  expect selection(tab) == ["Room at 200,0"] and tab.value("West to east") == `8' 4"`
  tab.tap("Undo")
  expect areas(tab)[0] == "M0 0H100V100H0Z" and tab.is_disabled("Undo")
}

test "a size that's typed is taken when a finger taps the empty sheet" {
  tab = open_with(far_apart)
  tap_at(tab, 50, 50)
  tab.type("West to east", "10'")
  tap_at(tab, 160, 50)
  expect areas(tab)[0] == "M0 0H120V100H0Z" and selection(tab).is_empty()
}
