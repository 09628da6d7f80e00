// Picking things on the board by mouse or finger, without zooming in.
import json
import test_tabs { BrowserTab, css, open_blank_tab }
import ./driving { click_at, paths, tap_at }
import ./rules/examples
import ./rules/geometry { Point }
import ./rules/plan { Plan }
import ./views/shapes { rects_path }

with test_tabs

type Device = laptop | phone

fn Device.open(self, plan: Plan) -> BrowserTab {
  tab = open_blank_tab()
  if self == :phone { tab.add_touch_screen() }
  if self == :phone { tab.resize(390, 800) } else { tab.resize(1366, 768) }
  tab.store(:local, "plan", json.encode(plan))
  tab.visit("/")
  tab
}

fn Device.press_at(self, tab: BrowserTab, at: Point) {
  if self == :phone { tap_at(tab, at.x, at.y) } else { click_at(tab, at.x, at.y) }
}

test "each of the example's six doorways is selected by a press on it" {
  set_time_limit(2m)
  (device, plan) = (each(Device.all), examples.upstairs())
  tab = device.open(plan)
  for door in plan.areas[9..15] {
    device.press_at(tab, door.rect.middle())
    expect tab.texts(css(".inspector h2")) == ["Doorway"]
    expect paths(tab, ".outline") == [rects_path([door.rect])]
  }
}
