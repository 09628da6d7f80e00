// The distance in a seam's panel.
import json
import test_tabs { BrowserTab, css }
import ../rules/geometry { Axis, Line, Point }
import ../rules/parts { Area, Pin }
import ../rules/plan { Plan }
import ../rules/runs { pinned_runs }
import ../rules/sketches { pin, plan_of, room }
import ./helpers { click_at, enter, field_notes, open_with, saved_plan, seams, selection }
import ./plans { rooms_and_a_seam }

with test_tabs

const field = css(".inspector input")

fn open_den(held_at: Int) -> BrowserTab {
  den = Area { ..room(126, 0, 180, 120), name: "Den" }
  areas = [room(0, 0, 120, 120), den, room(120, 40, 6, 30, kind: :doorway)]
  tab = open_with(plan_of(areas, pins: [pin(:vertical, 123, 55), pin(:vertical, 186, held_at)]))
  click_at(tab, 186, 20)
  tab
}

test "a seam reads as a tape from its room's wall does, wherever it was placed" {
  tab = open_den(each(55, 100))
  expect tab.value(field) == "5'" and tab.name_of(field) == "From the west side of “Den”"
}

test "a seam's typed distance is from its room's wall, and can't leave the room" {
  tab = open_den(each(55, 100))
  enter(tab, field, "6'")
  expect seams(tab) == ["M123 40L123 70", "M198 0L198 120"]
  enter(tab, field, "16'")
  expect field_notes(tab) == [`It can be from 1" to 15'.`]
  enter(tab, field, "15'")
  expect tab.has_text(css(".toasts"), "A seam needs floor on both sides.")
  expect tab.value(field) == "6'" and seams(tab)[1] == "M198 0L198 120"
}

// For a north-south seam, the area with the most of the squares just west of it, or else the north.
fn tape_from(plan: Plan, run: Line) -> Area {
  squares =
    List.filled_by(run.span.length(), inch => Point.on(run.axis, run.span.from + inch, run.at - 1))
  owners = squares.filter_map(square => plan.area_at(square))
  most = owners.map(owner => owners.count(other => other == owner)).max()
  plan.areas[
    owners.first_where(owner => owners.count(other => other == owner) == most)
      else panic("no floor")
  ]
}

// Two rooms are as long as each other, and the third is longer. Seams stop the others in places.
fn stepped_rooms(axis: Axis) -> Plan {
  areas = [(10, 60, 100, 60), (0, 0, 130, 60), (40, 120, 120, 80), (130, 0, 60, 40)].map(
    ((left, top, width, height)) => {
      if axis == :vertical {
        room(left, top, width, height)
      } else {
        room(top, left, height, width)
      }
    }
  )

  var plan = plan_of(areas)
  for (way, along, across) in [(axis, 10, 5), (axis, 10, 120), (axis.other(), 125, 30)] {
    plan.add_pin(Pin { axis: way, at: Point.on(way, along, across) }) catch _ { panic("no floor") }
  }

  plan
}

test "any seam is measured from the area that has most of it, wherever along it it's held" {
  set_time_limit(5m)
  axis = each(Axis.all)
  side = if axis == :vertical { "west" } else { "north" }
  tab = open_with(plan_of([]))
  for (along, across) in [
    (5, 30), (100, 30), (5, 70), (70, 70), (150, 70), (150, 130), (5, 130), (35, 130), (5, 160),
  ] {
    var plan = stepped_rooms(axis)
    plan.add_pin(Pin { axis, at: Point.on(axis, along, across) })
    area = tape_from(plan, pinned_runs(plan)[3])
    wall = area.rect.across(axis).from
    tab.store(:local, "plan", json.encode(plan))
    tab.focus(css("[data-seam='3']"))
    expect tab.name_of(field) == "From the {side} side of “{area.name}”"
    expect tab.value(field) == plan.units.length_text(across - wall)

    enter(tab, field, "2'")
    moved = pinned_runs(saved_plan(tab))[3]
    expect moved.at == wall + 24 and moved.span.overlaps(area.rect.along(axis))
  }
}

test "a file's seam that has no floor has no distance, and can be removed" {
  tab = open_with(plan_of([]))
  saved = json.encode(plan_of([room(0, 0, 120, 120)], pins: [pin(:vertical, 77, 50)]))
  tab.store(:local, "plan", saved.replace(`"x":77`, `"x":120`))
  tab.click("Show")
  expect selection(tab) == ["Unused seam"] and tab.count(field) == 0
  tab.click("Remove")
  expect saved_plan(tab).pins.is_empty()
}

test "a seam is placed by its distance from the wall, and nudged by keys" {
  tab = open_with(rooms_and_a_seam)
  click_at(tab, 156, 100)
  distance = "From the west side of “Room at 126,0”"
  expect tab.value(distance) == `2' 6"`
  tab.press("right")
  tab.press("shift+right")
  expect seams(tab) == ["M163 0L163 240"]
  enter(tab, distance, "4'")
  expect seams(tab) == ["M174 0L174 240"]
}
