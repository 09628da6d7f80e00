// Working the page by its keys.
import test_tabs { BrowserTab, css }
import ../editing/tools { Tool }
import ../rules/sketches { pin, plan_of, room, staircase, walkway }
import ./helpers { areas, click_at, enter, open_with, paths, saved_plan, seams, selection }
import ./plans { rooms_and_a_seam }

with test_tabs

// Gets about as a person would, where other tests put the focus where they need it.
fn tab_to(tab: BrowserTab, target: Str, key: Str = "tab") {
  for _ in 0..60 {
    if tab.is_focused(target) { return }
    tab.press(key)
  }

  panic("Tab never gets there")
}

test "a walkway can be drawn by keyboard" {
  tab = open_with(plan_of([room(0, 0, 180, 120)]))
  tab_to(tab, css("#floor"))
  tab.press("w")
  tab.press("enter")
  expect paths(tab, ".walkways") == ["M90 60L150 60"]
  expect paths(tab, ".busy") == ["M138 45L138 75"]
}

test "a room's size can be reached by keyboard, though there's a seam after it" {
  tab = open_with(plan_of([room(0, 0, 100, 120)], pins: [pin(:vertical, 50, 50)]))
  tab_to(tab, css(".area"))
  tab.press("enter")
  tab_to(tab, css(".inspector .field:first-of-type input"))
  expect selection(tab) == ["Room at 0,0"]
}

test "every tool draws something when it's used by keyboard" {
  set_time_limit(2m)
  tool = each(Tool.all.filter(tool => tool != :select))

  // The middle of the view is on the floor, in a wall, or on bare paper, as the tool needs.
  plan = plan_of(match tool {
    :seam | :walkway => [room(0, 0, 120, 120)]
    :doorway => [room(0, 0, 120, 120), room(126, 0, 120, 120)]
    else => []
  })

  tab = open_with(plan)
  tab_to(tab, css("#floor"))
  tab.press(tool.shortcut)
  tab.press("enter")
  drawn = saved_plan(tab)
  expect (drawn.areas.size - plan.areas.size, drawn.pins.size, drawn.walkways.size) == match tool {
    :seam => (0, 1, 0)
    :walkway => (0, 0, 1)
    :doorway => (1, 1, 0)
    else => (1, 0, 0)
  }
}

test "Alt and the arrows point a walkway any way, and take the next leg with it" {
  set_time_limit(2m)
  (across, x) = each(("left", 53), ("right", 67))
  (down, y) = each(("up", 53), ("down", 67))
  legs = [walkway(60, 10, 60, 60), walkway(60, 60, 110, 60)]
  tab = open_with(plan_of([room(0, 0, 120, 120)], walkways: legs))
  tab_to(tab, "Walkway 1")
  for key in [across, down] {
    tab.press("alt+{key}")
    tab.press("alt+shift+{key}")
  }

  expect saved_plan(tab).walkways == [walkway(60, 10, x, y), walkway(x, y, 110, 60)]
}

const one_of_each = plan_of(
  [
    room(0, 0, 120, 120),
    room(120, 40, 6, 30, kind: :doorway),
    room(126, 0, 60, 120, kind: :closet),
    room(0, 120, 40, 40, kind: staircase(4, :south)),
  ],
  pins: [pin(:vertical, 123, 55), pin(:vertical, 60, 20), pin(:horizontal, 150, 90)],
  walkways: [walkway(20, 55, 150, 55)],
)

test "every field of every area and seam can be reached by keyboard, with its owner still selected" {
  set_time_limit(2m)
  tab = open_with(one_of_each)
  tab_to(tab, css("#floor"))
  for at in 1..=one_of_each.areas.size + one_of_each.pins.size {
    tab_to(tab, css("#floor"), key: "shift+tab")
    tab_to(tab, css(":nth-child({at} of .area, .handle)"))
    title = selection(tab)
    tab.press("enter")
    for _ in 0..tab.count(css(".inspector :is(input, select)")) {
      expect tab.count(css(".inspector :is(input, select):focus")) == 1
      expect selection(tab) == title
      tab.press("tab")
    }
  }
}

test "a room and a seam can be placed with the keyboard alone" {
  tab = open_with(plan_of([]))
  tab.press("r")
  tab.press_in(css("#floor"), "enter")
  enter(tab, "West to east", "15")
  tab.press_in(css("[data-seam=forced]"), "enter")
  tab.press("shift+left")
  expect (areas(tab), seams(tab)) == (["M180 90H360V210H180Z"], ["M312 90L312 210"])
}

test "the arrows move a room or a walkway by an inch" {
  tab = open_with(plan_of([room(0, 0, 120, 120)], walkways: [walkway(20, 90, 100, 90)]))
  click_at(tab, 60, 90)
  tab.press("up")
  click_at(tab, 60, 30)
  tab.press("left")
  expect (areas(tab), paths(tab, ".walkways")) == (["M-1 0H119V120H-1Z"], ["M20 89L100 89"])
}

test "typing a name doesn't set off the shortcuts" {
  tab = open_with(rooms_and_a_seam)
  click_at(tab, 60, 60)
  enter(tab, "Name", "rds")
  expect tab.attribute("Select", "aria-pressed") == "true"
}
