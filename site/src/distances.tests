// The distance in a seam's panel.
import test_tabs { BrowserTab, css }
import ./driving { click_at, enter, open_with, seams }
import ./rules/parts { Area }
import ./rules/sketches { pin, plan_of, room }

with test_tabs

const field = css(".inspector input")

fn open_den(held_at: Int) -> BrowserTab {
  den = Area { ..room(126, 0, 180, 120), name: "Den" }
  areas = [room(0, 0, 120, 120), den, room(120, 40, 6, 30, kind: :doorway)]
  tab = open_with(plan_of(areas, pins: [pin(:vertical, 123, 55), pin(:vertical, 186, held_at)]))
  click_at(tab, 186, 20)
  tab
}

test "a seam reads as a tape from its room's wall does, wherever it was placed" {
  tab = open_den(each(55, 100))
  expect tab.value(field) == "5'" and tab.name_of(field) == "From the west side of “Den”"
}

test "a typed distance is from that wall too, and can't leave the room" {
  tab = open_den(each(55, 100))
  enter(tab, field, "6'")
  expect seams(tab) == ["M123 40L123 70", "M198 0L198 120"]
  enter(tab, field, "16'")
  expect tab.texts(css(".field small")) == [`It can be from 1" to 15'.`]
  enter(tab, field, "15'")
  expect tab.has_text(css(".toasts"), "A seam needs floor on both sides.")
  expect tab.value(field) == "6'" and seams(tab)[1] == "M198 0L198 120"
}
