// Picking things on the board by mouse or finger, without zooming in.
import json
import test_tabs { BrowserTab, css, open_blank_tab }
import ./helpers { click_at, drag, enter, holds, paths, saved_plan, seams, tap_at }
import ../rules/examples
import ../rules/geometry { Point, Rect }
import ../rules/parts { Area }
import ../rules/plan { Plan }
import ../rules/runs { pinned_runs }
import ../rules/sketches { pin, plan_of, rect, room }
import ../views/shapes { leg_path, rects_path }

with test_tabs

type Device = laptop | phone

fn Device.open(self, plan: Plan) -> BrowserTab {
  tab = open_blank_tab()
  if self == :phone { tab.add_touch_screen() }
  if self == :phone { tab.resize(390, 800) } else { tab.resize(1366, 768) }
  tab.store(:local, "plan", json.encode(plan))
  tab.visit("/")
  tab
}

fn Device.press_at(self, tab: BrowserTab, at: Point) {
  if self == :phone { tap_at(tab, at.x, at.y) } else { click_at(tab, at.x, at.y) }
}

test "each of the example's six doorways is selected by a press on it" {
  set_time_limit(2m)
  (device, plan) = (each(Device.all), examples.upstairs())
  tab = device.open(plan)
  for door in plan.areas[9..15] {
    device.press_at(tab, door.rect.middle())
    expect tab.texts(css(".inspector h2")) == ["Doorway"]
    expect paths(tab, ".outline") == [rects_path([door.rect])]
  }
}

// Presses here and there in the rectangle, each time from nothing selected, until `is_done`.
fn Device.can_pick(self, tab: BrowserTab, rect: Rect, is_done: fn() -> Bool) -> Bool {
  for down in [4, 2, 6, 1, 7] {
    for across in [4, 2, 6] {
      tab.press("escape")
      x = rect.left + rect.width() * across / 8
      @press_at(tab, Point { x, y: rect.top + rect.height() * down / 8 })
      if is_done() { return true }

      // The press may have pinned a dashed seam.
      if tab.is_enabled("Undo") { tab.click("Undo") }
    }
  }

  false
}

fn Device.press(self, tab: BrowserTab, target: Str) {
  if self == :phone { tab.tap(target) } else { tab.click(target) }
}

test "every area, seam and walkway of either example can be selected" {
  set_time_limit(5m)
  (device, plan) = (each(Device.all), each(examples.upstairs(), examples.apartment()))
  tab = device.open(plan)
  for area in plan.areas {
    expect device.can_pick(
      tab,
      area.rect,
      () => paths(tab, ".outline") == [rects_path([area.rect])],
    )
  }

  for index, run in pinned_runs(plan) {
    expect device.can_pick(tab, run.rect(), () => {
      if tab.count(css(".seam-tag")) == 1 { device.press(tab, css(".seam-tag")) }
      tab.count(css(".chosen[data-seam='{index}']")) == 1
    })
  }

  for leg in plan.walkways {
    expect device.can_pick(tab, Rect.between(leg.from, leg.to), () => {
      paths(tab, ".center") == [leg_path(leg.from, leg.to)]
    })
  }
}

fn Device.drag(self, tab: BrowserTab, from: (Int, Int), to: (Int, Int)) {
  if self == :laptop { return drag(tab, from, to) }
  tab.finger_down(css("#floor"), F64(from.0), F64(from.1))
  tab.finger_move(css("#floor"), F64(to.0), F64(to.1))
  tab.finger_up()
}

const closet_door = Point { x: 63, y: 207 }

test "a doorway is dragged with its seam and removed, and then the seam is removed by itself" {
  set_time_limit(2m)
  device = each(Device.all)
  tab = device.open(examples.upstairs())
  device.press_at(tab, closet_door)
  expect tab.has_text(css(".hint"), "For just its seam, use the Seam tag.")

  // The second strays into the closet.
  device.drag(tab, (63, 207), (75, each(207, 219)))
  expect saved_plan(tab).areas[10].rect == rect(60, 204, 30, 6)
  expect seams(tab).has("M60 207L90 207")
  device.press(tab, "Remove")
  expect saved_plan(tab).areas
    == examples.upstairs().areas.filter(it => it.rect != rect(48, 204, 30, 6))

  device.press(tab, "Undo")
  device.press_at(tab, Point { x: 75, y: 207 })
  device.press(tab, css(".seam-tag"))
  expect tab.texts(css(".inspector h2")) == ["Seam A | C"]
  expect tab.has_text(css(".hint"), "Click or tap its doorway to select that.")
  device.press(tab, "Remove")
  expect (saved_plan(tab).areas.size, saved_plan(tab).pins.size) == (15, 6)
  expect not seams(tab).has("M60 207L90 207")
}

test "a finger that slips a little in tapping a selected doorway doesn't move it" {
  tab = Device.phone.open(examples.upstairs())
  tap_at(tab, 63, 207)
  Device.phone.drag(tab, (63, 207), (68, 207))
  expect tab.texts(css(".inspector h2")) == ["Doorway"] and tab.is_disabled("Undo")
}

// Where the middle of a target is, in the plan's units, going by a room that's known.
fn place_of(tab: BrowserTab, target: Str) -> (Int, Int) {
  (box, bedroom) = (tab.bounding_box(target), tab.bounding_box("Main bedroom"))
  scale = 186.0 / bedroom.width
  x = (box.x + box.width / 2.0 - bedroom.x) * scale
  y = (box.y + box.height / 2.0 - bedroom.y) * scale - 12.0
  (x.round().to_int_clamped(-999, 999), y.round().to_int_clamped(-999, 999))
}

test "a doorway is sized by its end, or in its panel" {
  set_time_limit(2m)
  device = each(Device.all)
  tab = device.open(examples.upstairs())
  device.press_at(tab, closet_door)
  (x, y) = place_of(tab, css("[data-sides=east]"))
  device.drag(tab, (x, y), (x + 12, y))
  expect saved_plan(tab).areas[10].rect == rect(48, 204, 42, 6)
  enter(tab, "West to east", "2'")
  expect saved_plan(tab).areas[10].rect == rect(48, 204, 24, 6) and seams(tab).has("M48 207L72 207")
}

test "a doorway's seam is dragged by its tag, or by itself once it's selected" {
  set_time_limit(2m)
  (device, is_by_tag) = (each(Device.all), each(true, false))
  tab = device.open(examples.upstairs())
  device.press_at(tab, closet_door)
  (x, y) = if is_by_tag { place_of(tab, css(".seam-tag")) } else { (63, 207) }
  if not is_by_tag { device.press(tab, css(".seam-tag")) }
  device.drag(tab, (x, y), (x, y + 24))
  expect seams(tab).has("M0 231L108 231") and saved_plan(tab).areas == examples.upstairs().areas
}

test "with neither selected, a drag along the wall takes the doorway, and one across it the seam" {
  set_time_limit(2m)
  device = each(Device.all)
  (to, left, seam) = each(((87, 210), 72, "M72 207L102 207"), ((66, 231), 48, "M0 231L108 231"))
  tab = device.open(examples.upstairs())
  device.drag(tab, (63, 207), to)
  expect saved_plan(tab).areas[10].rect == rect(left, 204, 30, 6) and seams(tab).has(seam)
}

test "a doorway's tag is all on the board, even by its edge" {
  set_time_limit(2m)
  plan = each(examples.upstairs(), examples.apartment())
  tab = Device.phone.open(plan)
  for door in plan.areas.filter(area => area.kind == :doorway) {
    tab.press("escape")
    Device.phone.press_at(tab, door.rect.middle())
    expect holds(tab.bounding_box(css("#floor")), tab.bounding_box(css(".seam-tag")))
  }
}

test "a press on a doorway takes the selection back from its seam" {
  device = each(Device.all)
  tab = device.open(examples.upstairs())
  device.press_at(tab, closet_door)
  device.press(tab, css(".seam-tag"))
  device.press_at(tab, closet_door)
  expect tab.texts(css(".inspector h2")) == ["Doorway"] and tab.is_disabled("Undo")
}

fn doorway(top: Int) -> Area { room(138, top, 6, 30, kind: :doorway) }

// The roll is as wide as the west room, so it forces a seam at that side of a doorway.
test "each seam in a doorway has a tag, even one that's dashed or that two doorways share" {
  floor = [room(0, 0, 138, 90), room(144, 0, 120, 90), doorway(30), doorway(60)]
  tab = Device.laptop.open(plan_of(floor, pins: [pin(:vertical, 141, 70)]))
  click_at(tab, 141, 45)
  (rank, line) = each((1, "M141 30L141 90"), (2, "M138 30L138 90"))
  tab.click(css(":nth-child({rank} of g:has(> .seam-tag)) > .seam-tag"))
  expect paths(tab, ".chosen .run") == [line]
}

test "zoomed far in, a press on the seam takes the seam, and one beside it the doorway" {
  tab = Device.laptop.open(
    plan_of([room(18, 0, 120, 90), room(144, 0, 120, 90), doorway(30)], pins: [
      pin(:vertical, 141, 45),
    ])
  )
  for _ in 0..4 { tab.click("Zoom in") }
  click_at(tab, 141, 45)
  expect tab.texts(css(".inspector h2")) == ["Seam A | B"]
  click_at(tab, 139, 45)
  expect tab.texts(css(".inspector h2")) == ["Room at 138,30"]
}
