// Plans that have more pieces than the page can work out in good time.
import json
import test_tabs { BrowserTab, css, open_blank_tab }
import ../editing/shelf { Shelf }
import ../rules/plan { Plan }
import ../rules/sketches { patterned, plan_of, room, staircase, straight, wide_flights }
import ./helpers {
  areas, click_at, drag, enter, open_file, open_with, order_length, point, pull, saved_plan, toasts,
}

with test_tabs

const too_many = "That would make over 2,000 pieces, with the pile running one way or the other."
const den = plan_of([room(0, 0, 100, 100)])

test "three wide flights are within the limit on pieces, but not on a narrower roll" {
  set_time_limit(2m)
  tab = open_with(den)
  open_file(tab, "three.json", wide_flights(3))
  expect tab.has_text(css(".cut-list header"), "1,620 pieces")
  enter(tab, "Roll width", "6'")
  expect toasts(tab).contains(too_many)
  expect tab.value("Roll width") == "12'" and saved_plan(tab) == wide_flights(3)
}

test "a file of four wide flights is refused, even if its own pile would make few pieces" {
  set_time_limit(2m)
  var plan = wide_flights(4)
  plan.set_pile(each(:east, :south))
  tab = open_with(den)
  open_file(tab, "four.json", plan)
  expect toasts(tab).contains(too_many) and saved_plan(tab) == den
}

test "a file of a hundred wide flights is refused, and a reload shows the plan from before" {
  set_time_limit(2m)
  tab = open_with(den)
  open_file(tab, "hundred.json", wide_flights(100, columns: 4))
  expect toasts(tab).contains(too_many)
  tab.reload()
  expect order_length(tab) == `8' 10"` and tab.stored(:local, "replaced") is none
}

test "a save of a hundred wide flights is set aside, and can be downloaded" {
  set_time_limit(2m)
  hundred = wide_flights(100, columns: 4)
  tab = open_with(hundred)
  expect order_length(tab) == "83'" and tab.has_text(css(".alert"), "has over 2,000 pieces")
  tab.click("Download what was saved")
  expect tab.downloads().map(file => file.text()) == [json.encode(hundred)]
  tab.click(css("[data-pile=north]"))
  expect tab.stored(:local, "plan.unread") == json.encode(hundred) and tab.count(css(".alert")) == 0
}

// With the pile south it has just 2,000 pieces. It runs east, so that there's less to draw.
fn full_plan() -> Plan {
  flight = room(0, 600, 2400, 120, kind: staircase(21, :south))
  row = [0, 46, 92].map(left => room(left, 800, 46, 138))
  var plan = plan_of(wide_flights(3).areas + [flight, room(400, 800, 138, 138)] + row)
  plan.set_pile(:east) catch _ { panic("no area has a pile of its own") }
  plan
}

fn one_too_many() -> Plan { plan_of(full_plan().areas + [room(900, 800, 50, 50)]) }

type Growth =
  | trim
  | steps
  | size
  | side_drag
  | arrow
  | removal
  | drawing
  | stamp
  | seam
  | file
  | shelf

fn Growth.attempt(self, tab: BrowserTab) {
  match self {
    :trim => enter(tab, "Trim on each edge", "4")
    :steps => {
      tab.focus("Room at 0,600")
      tab.type("Steps", "22")
    }
    :size => {
      tab.focus("Room at 400,800")
      enter(tab, "West to east", `11' 7"`)
    }
    :side_drag => {
      tab.focus("Room at 400,800")
      drag(tab, (538, 869), (600, 869))
    }
    :arrow => tab.press_in("Room at 0,800", "left")
    :removal => tab.press_in("Room at 46,800", "delete")
    :drawing => {
      tab.click("Room")
      drag(tab, (900, 800), (960, 860))
    }
    :stamp => {
      tab.click("Closet")
      click_at(tab, 900, 860)
    }
    :seam => {
      tab.click("Seam")
      click_at(tab, 470, 860)
    }
    :file => open_file(tab, "more.json", one_too_many())
    :shelf => {
      tab.click("New")
      tab.click("Bring back “Room at 0,0”, 9 areas")
    }
  }
}

test "a plan can have 2,000 pieces, and whatever would add one is refused, and saves nothing" {
  set_time_limit(5m)
  growth = each(Growth.all)
  shelf = json.encode(Shelf { plans: [one_too_many()] })
  tab = open_blank_tab()
  tab.store(:local, "replaced", shelf)
  tab.store(:local, "plan", json.encode(full_plan()))
  tab.visit("/")
  growth.attempt(tab)
  expect saved_plan(tab) == full_plan() and tab.stored(:local, "replaced") == shelf
  expect toasts(tab).contains(too_many) and not toasts(tab).contains("Undo")
  expect tab.is_disabled("Undo") and tab.count(css(".swatch")) == 113
}

test "a drag that passes the limit on pieces says so, and changes nothing if it's let go there" {
  set_time_limit(2m)
  tab = open_with(full_plan())
  tab.focus("Room at 400,800")
  pull(tab, (538, 869), (480, 869))
  point(tab, 600, 869)
  expect tab.texts(css(".hint")) == [too_many] and areas(tab)[4] == "M400 800H480V938H400Z"
  tab.pointer_up()
  expect toasts(tab).contains(too_many) and saved_plan(tab) == full_plan()
}

test "a plan that's over the limit on pieces is set aside when an older tab saves it" {
  tab = open_with(den)
  tab.store(:local, "plan", json.encode(one_too_many()))
  expect order_length(tab) == `8' 10"` and tab.has_text(css(".alert"), "has over 2,000 pieces")
}

// Each strip after the first has 72" of floor, so a flight is 990 pieces.
test "the pieces that a pattern makes count toward the limit" {
  set_time_limit(2m)
  var plan = wide_flights(3)
  plan.set_pile(:east)
  tab = open_with(plan)
  enter(tab, "Repeat across", "72")
  expect toasts(tab).contains(too_many) and saved_plan(tab) == plan
  tab.store(:local, "plan", json.encode(patterned(plan, pattern: straight(0, 72))))
  expect tab.has_text(css(".alert"), "has over 2,000 pieces")
}
