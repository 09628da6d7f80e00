// Picking things on the board by mouse or finger, without zooming in.
import json
import test_tabs { BrowserTab, css, open_blank_tab }
import ./driving { click_at, paths, tap_at }
import ./rules/examples
import ./rules/geometry { Point, Rect }
import ./rules/plan { Plan }
import ./rules/runs { pinned_runs }
import ./views/shapes { leg_path, rects_path }

with test_tabs

type Device = laptop | phone

fn Device.open(self, plan: Plan) -> BrowserTab {
  tab = open_blank_tab()
  if self == :phone { tab.add_touch_screen() }
  if self == :phone { tab.resize(390, 800) } else { tab.resize(1366, 768) }
  tab.store(:local, "plan", json.encode(plan))
  tab.visit("/")
  tab
}

fn Device.press_at(self, tab: BrowserTab, at: Point) {
  if self == :phone { tap_at(tab, at.x, at.y) } else { click_at(tab, at.x, at.y) }
}

test "each of the example's six doorways is selected by a press on it" {
  set_time_limit(2m)
  (device, plan) = (each(Device.all), examples.upstairs())
  tab = device.open(plan)
  for door in plan.areas[9..15] {
    device.press_at(tab, door.rect.middle())
    expect tab.texts(css(".inspector h2")) == ["Doorway"]
    expect paths(tab, ".outline") == [rects_path([door.rect])]
  }
}

// Presses here and there in the rectangle, each time from nothing selected, until `is_done`.
fn Device.can_pick(self, tab: BrowserTab, rect: Rect, is_done: fn() -> Bool) -> Bool {
  for down in [2, 1, 3] {
    for across in [2, 1, 3] {
      tab.press("escape")
      x = rect.left + rect.width() * across / 4
      @press_at(tab, Point { x, y: rect.top + rect.height() * down / 4 })
      if is_done() { return true }

      // The press may have pinned a dashed seam.
      if tab.is_enabled("Undo") { tab.click("Undo") }
    }
  }

  false
}

fn Device.press(self, tab: BrowserTab, target: Str) {
  if self == :phone { tab.tap(target) } else { tab.click(target) }
}

test "every area, seam and walkway of either example can be selected" {
  set_time_limit(5m)
  (device, plan) = (each(Device.all), each(examples.upstairs(), examples.apartment()))
  tab = device.open(plan)
  for area in plan.areas {
    expect device.can_pick(
      tab,
      area.rect,
      () => paths(tab, ".outline") == [rects_path([area.rect])],
    )
  }

  for index, run in pinned_runs(plan) {
    expect device.can_pick(tab, run.rect(), () => {
      if tab.count(css(".seam-tag")) == 1 { device.press(tab, css(".seam-tag")) }
      tab.count(css(".chosen[data-seam='{index}']")) == 1
    })
  }

  for leg in plan.walkways {
    expect device.can_pick(tab, Rect.between(leg.from, leg.to), () => {
      paths(tab, ".center") == [leg_path(leg.from, leg.to)]
    })
  }
}
