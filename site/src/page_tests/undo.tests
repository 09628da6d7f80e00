// Undo and Redo, and giving up a drag.
import test_tabs { css }
import ../rules/sketches { pin, plan_of, room }
import ./helpers {
  areas, click_at, dashed_seams, open_with, order_length, point, pull, seams, selection,
}
import ./plans { rooms_and_a_seam, wide_room_and_hall }

with test_tabs

test "a drag is one step to undo, and is saved" {
  tab = open_with(wide_room_and_hall)
  pull(tab, (138, 100), (120, 100))
  point(tab, 90, 100)
  tab.pointer_up()
  tab.click("Undo")
  expect seams(tab) == ["M138 0L138 240"] and tab.is_disabled("Undo")
  tab.click("Redo")
  tab.reload()
  expect seams(tab) == ["M90 0L90 240"]
}

test "an interrupted touch changes nothing" {
  tab = open_with(wide_room_and_hall)
  tab.finger_down(css("#floor"), 138.0, 100.0)
  tab.finger_move(css("#floor"), 90.0, 100.0)
  expect seams(tab) == ["M90 0L90 240"]
  tab.cancel_touch()
  expect seams(tab) == ["M138 0L138 240"] and tab.is_disabled("Undo")
}

test "Escape or Undo in the middle of a drag gives it up" {
  tab = open_with(rooms_and_a_seam)
  for key in ["escape", "ctrl+z"] {
    pull(tab, (156, 100), (198, 100))
    tab.press("delete")
    expect seams(tab) == ["M198 0L198 240"]
    tab.press(key)
    point(tab, 210, 100)
    tab.pointer_up()
    expect seams(tab) == ["M156 0L156 240"] and tab.is_disabled("Undo")
  }
}

test "once Undo has taken a new room away, Delete has nothing to remove" {
  tab = open_with(rooms_and_a_seam)
  tab.click("Closet")
  click_at(tab, 60, 180)
  tab.press("ctrl+z")
  tab.press("delete")
  expect areas(tab).size == 2 and tab.is_enabled("Redo")
}

test "Delete has nothing to remove, once a drag is given up and its new seam has gone" {
  tab = open_with(plan_of([room(0, 0, 180, 100)]))
  pull(tab, (138, 50), (90, 50))
  tab.focus(css("[data-seam='0']"))
  tab.press("escape")
  tab.pointer_up()
  tab.press("delete")
  expect dashed_seams(tab) == ["M138 0L138 100"] and tab.is_disabled("Undo")
}

// The first drag adds a seam. The second removes one, which renumbers the other.
test "wherever the focus goes during a drag, giving it up brings back the selection before it" {
  set_time_limit(2m)
  pins = [pin(:vertical, 90, 60), pin(:horizontal, 200, 60)]
  tab = open_with(plan_of([room(0, 0, 120, 120), room(126, 0, 180, 120)], pins: pins))
  (from, to, title) = each(((264, 30), (230, 30), ""), ((120, 60), (60, 60), "Room at 0,0"))
  for target in [".area[aria-label='Room at 126,0']", ":nth-last-child(1 of .handle)"] {
    click_at(tab, 30, 30)
    pull(tab, from, to)
    tab.focus(css(target))
    tab.press("escape")
    tab.pointer_up()
    expect selection(tab).join("") == title
  }
}

test "a room that Backspace removes comes back with Ctrl+Z, and goes again with Ctrl+Shift+Z" {
  tab = open_with(plan_of([room(0, 0, 120, 120)]))
  click_at(tab, 60, 60)
  tab.press("backspace")
  expect (areas(tab), order_length(tab)) == ([], `0"`)
  expect tab.texts(css(".hint")) == ["Choose Room, and drag on the paper to begin."]
  tab.press("ctrl+z")
  expect (areas(tab), order_length(tab)) == (["M0 0H120V120H0Z"], `10' 6"`)
  tab.press("ctrl+shift+z")
  expect (areas(tab), order_length(tab)) == ([], `0"`)
}
