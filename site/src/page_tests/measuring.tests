import test_tabs { css }
import ../rules/sketches { pin, plan_of, room, staircase, walkway }
import ./helpers {
  areas, click_at, cut_list, dashed_seams, drag, enter, field_notes, open_with, paths, point, pull,
  seams, selection,
}

with test_tabs

const two_rooms =
  plan_of([room(0, 0, 120, 120), room(126, 0, 120, 240)], pins: [pin(:vertical, 156, 60)])

test "a room takes a name and measured sizes, and grows away from its neighbor" {
  tab = open_with(two_rooms)
  click_at(tab, 60, 60)
  enter(tab, "Name", "  Den ")
  enter(tab, "North to south", "10 7")
  enter(tab, "West to east", "11'")
  expect areas(tab)[0] == "M-12 0H120V127H-12Z" and tab.value("North to south") == `10' 7"`
  expect cut_list(tab)[0].starts_with(`A Den 11' 6" 11' 1"`)
}

test "a mistake in a field is explained, and changes nothing" {
  tab = open_with(two_rooms)
  click_at(tab, 60, 60)
  enter(tab, "Name", " ")
  enter(tab, "West to east", "wide")
  expect field_notes(tab) == ["Write it like 10'."]
  enter(tab, "West to east", "900")
  expect field_notes(tab) == [`It can be from 2" to 200'.`]
  expect (tab.value("Name"), tab.value("West to east")) == ("Room at 0,0", "10'")
  expect tab.is_disabled("Undo") and not tab.has_text(css(".toasts"), "wasn't changed")
}

test "a size that's typed goes to its own room, when another is clicked" {
  tab = open_with(two_rooms)
  click_at(tab, 60, 60)
  tab.type("North to south", "5")
  click_at(tab, 200, 60)
  expect areas(tab) == ["M0 0H120V60H0Z", "M126 0H246V240H126Z"]
  expect tab.value("North to south") == "20'"
}

test "stairs take a count, a riser and a direction" {
  tab = open_with(plan_of([room(0, 0, 36, 60, kind: staircase(6, :south))]))
  click_at(tab, 18, 25)
  tab.type("Steps", "2")
  enter(tab, "Riser", "7")
  tab.type("Down to", "East")
  expect cut_list(tab)[0].starts_with(`A1 Room at 0,0, step 1 3' 2" 5' 6"`)
  tab.type("Steps", "30")
  expect tab.has_text(css(".toasts"), `at least 4" deep`) and tab.value("Steps") == "2"
}

test "a seam is placed by its distance from the wall, and nudged by keys" {
  tab = open_with(two_rooms)
  click_at(tab, 156, 100)
  distance = "From the west side of “Room at 126,0”"
  expect tab.value(distance) == `2' 6"`
  tab.press("right")
  tab.press("shift+right")
  expect seams(tab) == ["M163 0L163 240"]
  enter(tab, distance, "4'")
  expect seams(tab) == ["M174 0L174 240"]
}

test "a seam that's removed comes back if the roll needs it" {
  tab = open_with(plan_of([room(0, 0, 180, 100)], pins: [pin(:vertical, 90, 50)]))
  click_at(tab, 90, 50)
  tab.press("delete")
  tab.press("delete")
  expect dashed_seams(tab) == ["M138 0L138 100"] and areas(tab).size == 1
  tab.press("ctrl+z")
  expect seams(tab) == ["M90 0L90 100"]
}

test "removing a room removes its seam" {
  tab = open_with(two_rooms)
  click_at(tab, 200, 60)
  tab.click("Remove")
  expect areas(tab).size == 1 and tab.count(css(".handle")) == 0
}

test "Escape or Undo in the middle of a drag gives it up" {
  tab = open_with(two_rooms)
  for key in ["escape", "ctrl+z"] {
    pull(tab, (156, 100), (198, 100))
    tab.press("delete")
    expect seams(tab) == ["M198 0L198 240"]
    tab.press(key)
    point(tab, 210, 100)
    tab.pointer_up()
    expect seams(tab) == ["M156 0L156 240"] and tab.is_disabled("Undo")
  }
}

test "a room and a seam can be placed with the keyboard alone" {
  tab = open_with(plan_of([]))
  tab.press("r")
  tab.press_in(css("#floor"), "enter")
  enter(tab, "West to east", "15")
  tab.press_in(css("[data-seam=forced]"), "enter")
  tab.press("shift+left")
  expect (areas(tab), seams(tab)) == (["M180 90H360V210H180Z"], ["M312 90L312 210"])
}

test "typing a name doesn't set off the shortcuts" {
  tab = open_with(two_rooms)
  click_at(tab, 60, 60)
  enter(tab, "Name", "rds")
  expect tab.attribute("Select", "aria-pressed") == "true"
}

test "a press that also ends an entry takes the right seam, though the entry removed another" {
  pins = [pin(:vertical, 90, 60), pin(:vertical, 156, 60)]
  tab = open_with(plan_of([room(0, 0, 120, 120), room(126, 0, 120, 240)], pins: pins))
  click_at(tab, 30, 60)
  tab.type("West to east", "5")
  drag(tab, (156, 100), (198, 100))
  expect seams(tab) == ["M198 0L198 240"]
}

test "the arrows move a room or a walkway by an inch" {
  tab = open_with(plan_of([room(0, 0, 120, 120)], walkways: [walkway(20, 90, 100, 90)]))
  click_at(tab, 60, 90)
  tab.press("up")
  click_at(tab, 60, 30)
  tab.press("left")
  expect (areas(tab), paths(tab, ".walkways")) == (["M-1 0H119V120H-1Z"], ["M20 89L100 89"])
}

test "once Undo has taken a new room away, Delete has nothing to remove" {
  tab = open_with(two_rooms)
  tab.click("Closet")
  click_at(tab, 60, 180)
  tab.press("ctrl+z")
  tab.press("delete")
  expect areas(tab).size == 2 and tab.is_enabled("Redo")
}

test "Delete has nothing to remove, once a drag is given up and its new seam has gone" {
  tab = open_with(plan_of([room(0, 0, 180, 100)]))
  pull(tab, (138, 50), (90, 50))
  tab.focus(css("[data-seam='0']"))
  tab.press("escape")
  tab.pointer_up()
  tab.press("delete")
  expect dashed_seams(tab) == ["M138 0L138 100"] and tab.is_disabled("Undo")
}

// The first drag adds a seam. The second removes one, which renumbers the other.
test "wherever the focus goes during a drag, giving it up brings back the selection before it" {
  set_time_limit(2m)
  pins = [pin(:vertical, 90, 60), pin(:horizontal, 200, 60)]
  tab = open_with(plan_of([room(0, 0, 120, 120), room(126, 0, 180, 120)], pins: pins))
  (from, to, title) = each(((264, 30), (230, 30), ""), ((120, 60), (60, 60), "Room at 0,0"))
  for target in [".area[aria-label='Room at 126,0']", ":nth-last-child(1 of .handle)"] {
    click_at(tab, 30, 30)
    pull(tab, from, to)
    tab.focus(css(target))
    tab.press("escape")
    tab.pointer_up()
    expect selection(tab).join("") == title
  }
}
