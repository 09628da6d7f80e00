import test_tabs { css }
import ../rules/sketches { pin, plan_of, room, staircase, walkway }
import ./helpers {
  areas, click_at, cut_list, dashed_seams, enter, open_with, paths, point, pull, seams, selection,
}
import ./plans { rooms_and_a_seam }

with test_tabs

test "stairs take a count, a riser and a direction" {
  tab = open_with(plan_of([room(0, 0, 36, 60, kind: staircase(6, :south))]))
  click_at(tab, 18, 25)
  tab.type("Steps", "2")
  enter(tab, "Riser", "7")
  tab.type("Down to", "East")
  expect cut_list(tab)[0].starts_with(`A1 Room at 0,0, step 1 3' 2" 5' 6"`)
  tab.type("Steps", "30")
  expect tab.has_text(css(".toasts"), `at least 4" deep`) and tab.value("Steps") == "2"
}

test "a seam that's removed comes back if the roll needs it" {
  tab = open_with(plan_of([room(0, 0, 180, 100)], pins: [pin(:vertical, 90, 50)]))
  click_at(tab, 90, 50)
  tab.press("delete")
  tab.press("delete")
  expect dashed_seams(tab) == ["M138 0L138 100"] and areas(tab).size == 1
  tab.press("ctrl+z")
  expect seams(tab) == ["M90 0L90 100"]
}

test "removing a room removes its seam" {
  tab = open_with(rooms_and_a_seam)
  click_at(tab, 200, 60)
  tab.click("Remove")
  expect areas(tab).size == 1 and tab.count(css(".handle")) == 0
}

test "Escape or Undo in the middle of a drag gives it up" {
  tab = open_with(rooms_and_a_seam)
  for key in ["escape", "ctrl+z"] {
    pull(tab, (156, 100), (198, 100))
    tab.press("delete")
    expect seams(tab) == ["M198 0L198 240"]
    tab.press(key)
    point(tab, 210, 100)
    tab.pointer_up()
    expect seams(tab) == ["M156 0L156 240"] and tab.is_disabled("Undo")
  }
}

test "a room and a seam can be placed with the keyboard alone" {
  tab = open_with(plan_of([]))
  tab.press("r")
  tab.press_in(css("#floor"), "enter")
  enter(tab, "West to east", "15")
  tab.press_in(css("[data-seam=forced]"), "enter")
  tab.press("shift+left")
  expect (areas(tab), seams(tab)) == (["M180 90H360V210H180Z"], ["M312 90L312 210"])
}

test "typing a name doesn't set off the shortcuts" {
  tab = open_with(rooms_and_a_seam)
  click_at(tab, 60, 60)
  enter(tab, "Name", "rds")
  expect tab.attribute("Select", "aria-pressed") == "true"
}

test "the arrows move a room or a walkway by an inch" {
  tab = open_with(plan_of([room(0, 0, 120, 120)], walkways: [walkway(20, 90, 100, 90)]))
  click_at(tab, 60, 90)
  tab.press("up")
  click_at(tab, 60, 30)
  tab.press("left")
  expect (areas(tab), paths(tab, ".walkways")) == (["M-1 0H119V120H-1Z"], ["M20 89L100 89"])
}

test "once Undo has taken a new room away, Delete has nothing to remove" {
  tab = open_with(rooms_and_a_seam)
  tab.click("Closet")
  click_at(tab, 60, 180)
  tab.press("ctrl+z")
  tab.press("delete")
  expect areas(tab).size == 2 and tab.is_enabled("Redo")
}

test "Delete has nothing to remove, once a drag is given up and its new seam has gone" {
  tab = open_with(plan_of([room(0, 0, 180, 100)]))
  pull(tab, (138, 50), (90, 50))
  tab.focus(css("[data-seam='0']"))
  tab.press("escape")
  tab.pointer_up()
  tab.press("delete")
  expect dashed_seams(tab) == ["M138 0L138 100"] and tab.is_disabled("Undo")
}

// The first drag adds a seam. The second removes one, which renumbers the other.
test "wherever the focus goes during a drag, giving it up brings back the selection before it" {
  set_time_limit(2m)
  pins = [pin(:vertical, 90, 60), pin(:horizontal, 200, 60)]
  tab = open_with(plan_of([room(0, 0, 120, 120), room(126, 0, 180, 120)], pins: pins))
  (from, to, title) = each(((264, 30), (230, 30), ""), ((120, 60), (60, 60), "Room at 0,0"))
  for target in [".area[aria-label='Room at 126,0']", ":nth-last-child(1 of .handle)"] {
    click_at(tab, 30, 30)
    pull(tab, from, to)
    tab.focus(css(target))
    tab.press("escape")
    tab.pointer_up()
    expect selection(tab).join("") == title
  }
}
