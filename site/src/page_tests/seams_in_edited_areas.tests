// What becomes of a drawn seam when an area is edited.
import test_tabs { BrowserTab, css }
import ../rules/sketches { pin, plan_of, room }
import ./helpers {
  areas, click_at, dashed_seams, drag, enter, open_with, order_length, paths, saved_plan, toasts,
}
import ./plans { rooms_and_a_seam }

with test_tabs

const open_rooms =
  plan_of([room(0, 0, 120, 120), room(120, 0, 120, 120)], pins: [pin(:vertical, 120, 100)])

fn drawn_and_dashed(tab: BrowserTab) -> (List<Text>, List<Text>) {
  (paths(tab, ".seam:not(.forced)"), dashed_seams(tab))
}

test "a seam outlasts the shortening of a room beside it" {
  tab = open_with(open_rooms)
  click_at(tab, 60, 60)
  enter(tab, "North to south", "8'")
  expect drawn_and_dashed(tab) == (["M120 0L120 96"], []) and toasts(tab).is_empty()
}

test "a seam outlasts its room's sliding along it" {
  tab = open_with(open_rooms)
  drag(tab, (180, 60), (180, 90))
  expect drawn_and_dashed(tab) == (["M120 30L120 120"], []) and toasts(tab).is_empty()
}

test "a seam goes with a word when its rooms part, and one Undo brings back both" {
  tab = open_with(open_rooms)
  drag(tab, (180, 60), (186, 60))
  expect areas(tab)[1] == "M126 0H246V120H126Z" and drawn_and_dashed(tab) == ([], [])
  expect toasts(tab).contains("That removed 1 seam, which had no floor left. Undo brings it back.")
  tab.click("Undo")
  expect saved_plan(tab) == open_rooms and tab.is_disabled("Undo")
}

test "a seam that has no floor left goes, and doesn't move to the floor that's in line with it" {
  start =
    plan_of([room(0, 0, 132, 240)], pins: [pin(:horizontal, 66, 180), pin(:vertical, 66, 210)])
  tab = open_with(start)
  click_at(tab, 30, 60)
  enter(tab, "North to south", "14'")
  expect drawn_and_dashed(tab) == ([], []) and order_length(tab) == `14' 6"`
  expect toasts(tab).contains("That removed 2 seams")
  tab.click("Undo")
  expect saved_plan(tab) == start and tab.is_disabled("Undo")
}

test "a seam whose point loses its floor keeps its longest stretch, though that's in another room" {
  rooms = [room(0, 0, 180, 48), room(0, 48, 180, 240)]
  tab = open_with(plan_of(rooms, pins: [pin(:vertical, 60, 44)]))
  click_at(tab, 120, 20)
  drag(tab, (90, 48), (90, 42))
  expect areas(tab)[0] == "M0 0H180V42H0Z" and order_length(tab) == "45'"
  expect drawn_and_dashed(tab) == (["M60 48L60 288"], ["M138 0L138 42"])
}

type Means = typing | side_drag | move | arrow | delete_key | remove_button

test "however an area is edited, the page speaks just when a seam goes, and Undo brings it back" {
  set_time_limit(5m)
  (means, has_seam) = (each(Means.all), each(true, false))

  // But for the closet, a typed width would move the west side, and keep the rooms together.
  floor = open_rooms.areas + [room(-30, 90, 30, 30, kind: :closet)]
  start = plan_of(floor, pins: if has_seam { open_rooms.pins } else { [] })
  tab = open_with(start)
  click_at(tab, 60, 60)
  match means {
    :typing => enter(tab, "West to east", "9'")
    :side_drag => drag(tab, (120, 60), (90, 60))
    :move => drag(tab, (200, 60), (206, 60))
    :arrow => {
      click_at(tab, 200, 60)
      tab.press("right")
    }
    :delete_key => tab.press("delete")
    :remove_button => tab.click("Remove")
  }

  expect saved_plan(tab).pins.is_empty() and saved_plan(tab).areas != floor
  expect toasts(tab).contains("That removed 1 seam") == has_seam
  tab.click("Undo")
  expect saved_plan(tab) == start
}

test "removing a seam itself, or opening a plan that has fewer, isn't reported as losing one" {
  tab = open_with(plan_of(open_rooms.areas, pins: open_rooms.pins + [pin(:vertical, 60, 60)]))
  click_at(tab, 60, 60)
  tab.press("delete")
  expect saved_plan(tab) == open_rooms
  tab.click("New")
  tab.click("Empty plan, in feet")
  expect not toasts(tab).contains("That removed")
}

test "removing a room removes its seam" {
  tab = open_with(rooms_and_a_seam)
  click_at(tab, 200, 60)
  tab.click("Remove")
  expect areas(tab).size == 1 and tab.count(css(".handle")) == 0
}
