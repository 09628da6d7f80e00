// Picking things on the board by mouse or finger, without zooming in.
import test_tabs { BrowserTab, css }
import ../rules/examples
import ../rules/geometry { Rect }
import ../rules/runs { pinned_runs }
import ../views/shapes { leg_path, rects_path }
import ./devices { Hand, Screen }
import ./helpers { paths }

with test_tabs

// Presses here and there in the rectangle, each time from nothing selected, until `is_done`.
fn can_pick(hand: Hand, tab: BrowserTab, rect: Rect, is_done: fn() -> Bool) -> Bool {
  for down in [4, 2, 6, 1, 7] {
    for across in [4, 2, 6] {
      tab.press("escape")
      x = rect.left + rect.width() * across / 8
      hand.press_at(tab, x, rect.top + rect.height() * down / 8)
      if is_done() { return true }

      // The press may have pinned a dashed seam.
      if tab.is_enabled("Undo") { tab.click("Undo") }
    }
  }

  false
}

test "every area, seam and walkway of either example can be selected" {
  set_time_limit(5m)
  (screen, plan) =
    (each(Screen.laptop, Screen.phone), each(examples.upstairs(), examples.apartment()))
  tab = screen.open(plan)
  for area in plan.areas {
    expect can_pick(
      screen.hand,
      tab,
      area.rect,
      () => paths(tab, ".outline") == [rects_path([area.rect])],
    )
  }

  for index, run in pinned_runs(plan) {
    expect can_pick(screen.hand, tab, run.rect(), () => {
      if tab.count(css(".seam-tag")) == 1 { screen.hand.press(tab, css(".seam-tag")) }
      tab.count(css(".chosen[data-seam='{index}']")) == 1
    })
  }

  for leg in plan.walkways {
    expect can_pick(screen.hand, tab, Rect.between(leg.from, leg.to), () => {
      paths(tab, ".center") == [leg_path(leg.from, leg.to)]
    })
  }
}
