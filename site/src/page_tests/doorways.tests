// Adding a doorway, and taking hold of it or of its seam by mouse or finger.
import test_tabs { BrowserTab, css }
import ../rules/examples
import ../rules/geometry { Point }
import ../rules/parts { Area }
import ../rules/sketches { pin, plan_of, rect, room, walkway }
import ../views/shapes { rects_path }
import ./devices { Hand, Screen }
import ./helpers {
  click_at, cut_list, enter, holds, open_with, paths, saved_plan, seams, selection, tap_at,
}

with test_tabs

test "a doorway joins two rooms, with a seam under the door" {
  tab = open_with(plan_of([room(0, 0, 120, 120), room(126, 0, 120, 120)]))
  tab.click("Doorway")
  expect paths(tab, ".openable") == ["M120 0H126V120H120Z"]
  click_at(tab, 40, 60)
  expect tab.has_text(css(".toasts"), "A doorway goes in a wall")
  click_at(tab, 123, 63)
  click_at(tab, 123, 63)
  expect tab.has_text(css(".toasts"), "That would overlap “Doorway”.")
  expect seams(tab) == ["M123 48L123 78"]
  expect cut_list(tab)[0] == `A Room at 0,0 10' 9" 10' 6" 0" 0" New length`
}

test "each of the example's six doorways is selected by a press on it" {
  set_time_limit(2m)
  (screen, plan) = (each(Screen.laptop, Screen.phone), examples.upstairs())
  tab = screen.open(plan)
  for door in plan.areas[9..15] {
    Point { x, y } = door.rect.middle()
    screen.hand.press_at(tab, x, y)
    expect selection(tab) == ["Doorway"]
    expect paths(tab, ".outline") == [rects_path([door.rect])]
  }
}

fn press_closet_door(tab: BrowserTab, hand: Hand) { hand.press_at(tab, 63, 207) }

test "a doorway is dragged with its seam and removed, and then the seam is removed by itself" {
  set_time_limit(2m)
  screen = each(Screen.laptop, Screen.phone)
  tab = screen.open(examples.upstairs())
  press_closet_door(tab, screen.hand)
  expect tab.has_text(css(".hint"), "For just its seam, use the Seam tag.")

  // The second strays into the closet.
  screen.hand.drag(tab, (63, 207), (75, each(207, 219)))
  expect saved_plan(tab).areas[10].rect == rect(60, 204, 30, 6)
  expect seams(tab).has("M60 207L90 207")
  screen.hand.press(tab, "Remove")
  expect saved_plan(tab).areas
    == examples.upstairs().areas.filter(it => it.rect != rect(48, 204, 30, 6))

  screen.hand.press(tab, "Undo")
  screen.hand.press_at(tab, 75, 207)
  screen.hand.press(tab, css(".seam-tag"))
  expect selection(tab) == ["Seam A | C"]
  expect tab.has_text(css(".hint"), "Click or tap its doorway to select that.")
  screen.hand.press(tab, "Remove")
  expect (saved_plan(tab).areas.size, saved_plan(tab).pins.size) == (15, 6)
  expect not seams(tab).has("M60 207L90 207")
}

test "a finger that slips a little in tapping a selected doorway doesn't move it" {
  tab = Screen.phone.open(examples.upstairs())
  tap_at(tab, 63, 207)
  Hand.finger.drag(tab, (63, 207), (68, 207))
  expect selection(tab) == ["Doorway"] and tab.is_disabled("Undo")
}

// Where the middle of a target is, in the plan's units, going by a room that's known.
fn middle_of(tab: BrowserTab, target: Str) -> (Int, Int) {
  (box, bedroom) = (tab.bounding_box(target), tab.bounding_box("Main bedroom"))
  scale = 186.0 / bedroom.width
  x = (box.x + box.width / 2.0 - bedroom.x) * scale
  y = (box.y + box.height / 2.0 - bedroom.y) * scale - 12.0
  (x.round().to_int_clamped(-999, 999), y.round().to_int_clamped(-999, 999))
}

test "a doorway is sized by its end, or in its panel" {
  set_time_limit(2m)
  screen = each(Screen.laptop, Screen.phone)
  tab = screen.open(examples.upstairs())
  press_closet_door(tab, screen.hand)
  (x, y) = middle_of(tab, css("[data-sides=east]"))
  screen.hand.drag(tab, (x, y), (x + 12, y))
  expect saved_plan(tab).areas[10].rect == rect(48, 204, 42, 6)
  enter(tab, "West to east", "2'")
  expect saved_plan(tab).areas[10].rect == rect(48, 204, 24, 6) and seams(tab).has("M48 207L72 207")
}

test "a doorway's seam is dragged by its tag, or by itself once it's selected" {
  set_time_limit(2m)
  (screen, is_by_tag) = (each(Screen.laptop, Screen.phone), each(true, false))
  tab = screen.open(examples.upstairs())
  press_closet_door(tab, screen.hand)
  (x, y) = if is_by_tag { middle_of(tab, css(".seam-tag")) } else { (63, 207) }
  if not is_by_tag { screen.hand.press(tab, css(".seam-tag")) }
  screen.hand.drag(tab, (x, y), (x, y + 24))
  expect seams(tab).has("M0 231L108 231") and saved_plan(tab).areas == examples.upstairs().areas
}

test "with nothing selected, a drag along a doorway moves it, and one across it moves its seam" {
  set_time_limit(2m)
  screen = each(Screen.laptop, Screen.phone)
  (to, left, seam) = each(((87, 210), 72, "M72 207L102 207"), ((66, 231), 48, "M0 231L108 231"))
  tab = screen.open(examples.upstairs())
  screen.hand.drag(tab, (63, 207), to)
  expect saved_plan(tab).areas[10].rect == rect(left, 204, 30, 6) and seams(tab).has(seam)
}

test "a doorway's tag is all on the board, even by its edge" {
  set_time_limit(2m)
  plan = each(examples.upstairs(), examples.apartment())
  tab = Screen.phone.open(plan)
  for door in plan.areas.filter(area => area.kind == :doorway) {
    tab.press("escape")
    Point { x, y } = door.rect.middle()
    tap_at(tab, x, y)
    expect holds(tab.bounding_box(css("#floor")), tab.bounding_box(css(".seam-tag")))
  }
}

test "a press on a doorway takes the selection back from its seam" {
  screen = each(Screen.laptop, Screen.phone)
  tab = screen.open(examples.upstairs())
  press_closet_door(tab, screen.hand)
  screen.hand.press(tab, css(".seam-tag"))
  press_closet_door(tab, screen.hand)
  expect selection(tab) == ["Doorway"] and tab.is_disabled("Undo")
}

fn doorway(top: Int) -> Area { room(138, top, 6, 30, kind: :doorway) }

// The roll is as wide as the west room, so it forces a seam at that side of a doorway.
test "each seam in a doorway has a tag, even one that's dashed or that two doorways share" {
  floor = [room(0, 0, 138, 90), room(144, 0, 120, 90), doorway(30), doorway(60)]
  tab = Screen.laptop.open(plan_of(floor, pins: [pin(:vertical, 141, 70)]))
  click_at(tab, 141, 45)
  (rank, line) = each((1, "M141 30L141 90"), (2, "M138 30L138 90"))
  tab.click(css(":nth-child({rank} of g:has(> .seam-tag)) > .seam-tag"))
  expect paths(tab, ".chosen .run") == [line]
}

test "zoomed far in, a press on the seam takes the seam, and one beside it the doorway" {
  tab = Screen.laptop.open(
    plan_of([room(18, 0, 120, 90), room(144, 0, 120, 90), doorway(30)], pins: [
      pin(:vertical, 141, 45),
    ])
  )
  for _ in 0..4 { tab.click("Zoom in") }
  click_at(tab, 141, 45)
  expect selection(tab) == ["Seam A | B"]
  click_at(tab, 139, 45)
  expect selection(tab) == ["Room at 138,30"]
}

test "a seam through two doorways has a tag at each, but is only under a door once one has gone" {
  set_time_limit(2m)
  rooms = [room(0, 0, 120, 120), room(126, 0, 120, 120)]
  doors = [30, 60].map(top => room(120, top, 6, 30, kind: :doorway))
  tab = open_with(plan_of(rooms + doors, pins: [pin(:vertical, 123, 45)], walkways: [
    walkway(60, 45, 180, 45),
  ]))
  expect seams(tab) == ["M123 30L123 90"]
  expect (paths(tab, ".busy"), paths(tab, ".busy.mild")) == (["M123 30L123 60"], [])
  for y in [45, 75] {
    click_at(tab, 123, y)
    expect tab.count(css(".seam-tag")) == 1
    tab.click(css(".seam-tag"))
    expect tab.is_visible(css(".spots")) and not tab.has_text(css(".inspector"), "under a door")
  }

  click_at(tab, 123, 75)
  tab.click("Remove")
  expect saved_plan(tab).areas == rooms + doors[..1]
  expect paths(tab, ".busy.mild") == ["M123 30L123 60"]
  click_at(tab, 123, 45)
  tab.click(css(".seam-tag"))
  expect tab.count(css(".spots")) == 0 and tab.has_text(css(".inspector"), "sits under a door")
}
