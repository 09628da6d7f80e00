// The hands that work the page in tests, and the screens that it's shown on.
import json
import test_tabs { BrowserTab, css, open_blank_tab }
import ../rules/plan { Plan }
import ./helpers { click_at, drag, tap_at }

pub type Hand = mouse | finger

pub fn Hand.press(self, tab: BrowserTab, target: Str) {
  if self == :mouse { tab.click(target) } else { tab.tap(target) }
}

pub fn Hand.press_at(self, tab: BrowserTab, x: Int, y: Int) {
  if self == :mouse { click_at(tab, x, y) } else { tap_at(tab, x, y) }
}

pub fn Hand.drag(self, tab: BrowserTab, from: (Int, Int), to: (Int, Int)) {
  if self == :mouse { return drag(tab, from, to) }
  tab.finger_down(css("#floor"), F64(from.0), F64(from.1))
  tab.finger_move(css("#floor"), F64(to.0), F64(to.1))
  tab.finger_up()
}

// The sizes are in pixels.
pub table Screen | width: Int | height: Int | hand: Hand {
  laptop         | 1366       | 768         | :mouse
  small_laptop   | 1280       | 800         | :mouse
  phone          | 390        | 800         | :finger
  small_phone    | 360        | 740         | :finger
  paper          | 720        | 1000        | :mouse
}

pub fn Screen.open(self, plan: Plan) -> BrowserTab {
  tab = open_blank_tab()
  if @hand == :finger { tab.add_touch_screen() }
  @show(tab)
  tab.store(:local, "plan", json.encode(plan))
  tab.visit("/")
  tab
}

// Moves a page that's already open to this screen.
pub fn Screen.show(self, tab: BrowserTab) {
  tab.resize(@width, @height)
  tab.set_printing(self == :paper)
}
