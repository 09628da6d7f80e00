// Areas that have a pile of their own.
import json
import test_tabs { css }
import ./driving { open_text, open_with, saved_plan, toasts }
import ./rules/plan { Plan }
import ./rules/sketches { pin, plan_of, room, turned }

with test_tabs

const den = room(0, 0, 100, 100)
const door = room(100, 20, 6, 30, kind: :doorway)
const study = room(106, 0, 100, 100)
const under_door = pin(:vertical, 103, 30)

test "a file whose piles break a rule is refused with the reason" {
  set_time_limit(2m)
  file = json.encode(plan_of([turned(den, :south), door, study], pins: [under_door]))
  (good, bad, reason) = each(
    (
      `100},"pile":"south"`,
      `100},"pile":"up"`,
      "The pile of “Room at 0,0” has to be north, south, east or west.",
    ),
    (
      `100},"pile":"south"`,
      `100},"pile":"east"`,
      "“Room at 0,0” would run east, and “Room at 106,0” south.",
    ),
    (`"bottom":50}`, `"bottom":50},"pile":"south"`, "A doorway can't have a pile of its own."),
  )
  tab = open_with(Plan(:metric))
  open_text(tab, file.replace(good, bad))
  expect toasts(tab).contains(reason) and saved_plan(tab) == Plan(:metric)
}
