// Areas that have a pile of their own.
import json
import test_tabs { BrowserTab, css, open_blank_tab, open_tab, wait }
import ../rules/geometry { Direction }
import ../rules/plan { Plan }
import ../rules/sketches { patterned, pin, plan_of, room, staircase, turned, wide_flights }
import ./devices { Screen }
import ./helpers {
  areas, click_at, column, comparison, cut_list, dashed_seams, drag, open_text, open_with,
  order_length, point, pull, saved_plan, tap_at, toasts,
}

with test_tabs

const den = room(0, 0, 100, 100)
const door = room(100, 20, 6, 30, kind: :doorway)
const study = room(106, 0, 100, 100)
const under_door = pin(:vertical, 103, 30)

const bedrooms = plan_of([room(0, 0, 132, 180), room(200, 0, 180, 132)])

fn choose_pile(tab: BrowserTab, area: Str, choice: Str) {
  tab.focus(area)
  tab.type("Pile", choice)
}

fn sizes(tab: BrowserTab) -> List<Text> {
  lengths = column(tab, 4)
  List.filled_by(lengths.size, row => "{column(tab, 3)[row]} by {lengths[row]}")
}

test "turning one bedroom takes away its dashed seam, and saves carpet" {
  tab = open_with(bedrooms)
  expect (order_length(tab), dashed_seams(tab)) == (`38' 6"`, ["M338 0L338 132"])
  choose_pile(tab, "Room at 200,0", "East")
  expect (order_length(tab), dashed_seams(tab)) == ("31'", [])
  expect sizes(tab) == [`11' 6" by 15' 6"`, `11' 6" by 15' 6"`]
  expect comparison(tab) == ["31'", "31'", `38' 6"`, `38' 6"`]
}

test "a room's own pile is undone, saved, downloaded and moved with it, and can be taken back" {
  set_time_limit(2m)
  tab = open_with(bedrooms)
  choose_pile(tab, "Room at 200,0", "East")
  tab.click("Undo")
  expect order_length(tab) == `38' 6"` and tab.is_disabled("Undo")
  tab.click("Redo")
  expect order_length(tab) == "31'"
  tab.reload()
  expect order_length(tab) == "31'"

  tab.click("Download")
  other = open_tab("/", browser: "laptop")
  open_text(other, tab.downloads()[0].text())
  expect order_length(other) == "31'"

  drag(tab, (290, 60), (314, 60))
  expect (areas(tab)[1], order_length(tab)) == ("M222 0H402V132H222Z", "31'")
  expect tab.value("Pile") == "east"
  tab.type("Pile", "As the plan")
  expect order_length(tab) == `38' 6"`
}

test "an area keeps its pile when the plan's changes, and shares the roll with the rest" {
  tab = open_with(bedrooms)
  choose_pile(tab, "Room at 200,0", "South")
  expect order_length(tab) == `38' 6"`
  tab.click(css("[data-pile=east]"))
  expect dashed_seams(tab) == ["M0 138L132 138", "M338 0L338 132"] and order_length(tab) == `34' 6"`
  expect column(tab, 3) == ["12'", "4'", "12'", "4'"] and column(tab, 5)[1] == column(tab, 5)[3]
}

test "a flight that turns a corner can have its pile run down it" {
  flights = [
    room(0, 36, 36, 60, kind: staircase(6, :south)),
    room(36, 0, 60, 36, kind: staircase(6, :west)),
  ]
  tab = open_with(plan_of([room(0, 0, 36, 36)] + flights))
  before = sizes(tab)
  expect tab.count(css(".warnings li")) == 1 and tab.has_text(css(".warnings"), "“Room at 36,0”")
  expect before.size == 13 and before[12] == `2' 8" by 3' 6"`
  expect before[7..12].all(size => size == `2' by 3' 6"`)

  choose_pile(tab, "Room at 36,0", "West")
  expect tab.count(css(".warnings")) == 0
  after = sizes(tab)
  expect after[..7] == before[..7] and after[12] == `3' 6" by 2' 8"`
  expect after[7..12].all(size => size == `3' 6" by 2'`)

  choose_pile(tab, "Room at 0,36", "North")
  expect tab.count(css(".warnings li")) == 1 and tab.has_text(css(".warnings"), "“Room at 0,36”")
}

// The way that the marks on this piece of the floor point.
fn marked_pile(tab: BrowserTab, piece: Str) -> Direction? {
  fill = try tab.attribute(css("[data-piece={piece}] .pile"), "fill")
  turn = try tab.attribute(css(fill.replace("url(", "").replace(")", "")), "patternTransform")
  Direction.all.first_where(pile => turn.ends_with("rotate({90 * Int(pile)})"))
}

test "the floor marks each piece's pile, and the list names any other than the plan's, on paper too" {
  set_time_limit(2m)
  steps = [0, 60].map(left => room(left, 200, 36, 10, kind: staircase(1, :west)))
  rooms = [bedrooms.areas[0], turned(bedrooms.areas[1], :east)]
  tab = open_with(plan_of(rooms + [turned(steps[0], :north), turned(steps[1], :south)]))
  tab.set_printing(each(false, true))
  expect ["A", "B", "C1", "D1"].map(piece => marked_pile(tab, piece))
    == [some(:south), some(:east), some(:north), some(:south)]
  expect column(tab, 2) == [
    "Room at 0,0",
    "Room at 200,0 Pile runs east",
    "Room at 0,200, step 1 Pile runs north",
    "Room at 60,200, step 1",
  ]
  expect tab.is_visible("Pile runs east") and tab.is_visible("on 2 of 4 pieces")
}

test "the page says that the pile is on every piece just when it is" {
  tab = open_with(bedrooms)
  choose_pile(tab, "Room at 200,0", "East")
  expect tab.is_visible("on 1 of 2 pieces") and not tab.screen().contains("every piece")
  tab.click(css("[data-pile=east]"))
  expect tab.is_visible("on every piece") and tab.count(css(".own-pile")) == 0
}

test "a room's pattern turns with its own pile" {
  tab = open_with(patterned(plan_of([room(0, 0, 240, 180)])))
  expect order_length(tab) == `31' 6"`
  choose_pile(tab, "Room at 0,0", "East")
  expect (dashed_seams(tab), column(tab, 5)) == (["M0 138L240 138"], [`0"`, "24'"])
  expect order_length(tab) == `44' 6"` and comparison(tab) == List.filled(4, `44' 6"`)
}

test "the areas of older plans and new ones take the plan's pile, and a doorway has no choice" {
  set_time_limit(2m)
  expect order_length(open_tab("/")) == "83'"
  tab = open_blank_tab()
  tab.store(
    :local,
    "plan",
    [
      `{"units":"imperial","roll_width":144,"trim":3,"pile":"west","pins":[],"walkways":[],"areas":[`,
      `{"name":"Den","kind":"room","rect":{"left":0,"top":0,"right":180,"bottom":240}},`,
      `{"name":"Way out","kind":"doorway","rect":{"left":0,"top":240,"right":30,"bottom":246}}]}`,
    ].join(""),
  )
  tab.visit("/")
  tab.focus("Den")
  expect tab.texts(css(".inspector option:checked")) == ["As the plan"]
  expect tab.texts(css(".inspector option")) == ["As the plan", "North", "South", "East", "West"]
  tab.type("Pile", "East")
  tab.focus("Way out")
  expect tab.is_visible("Name") and tab.count(css(".inspector select")) == 0
  tab.click("Closet")
  click_at(tab, 240, 60)
  expect tab.texts(css(".inspector option:checked")) == ["As the plan"]
}

test "a room's pile can be chosen with only a keyboard" {
  tab = open_with(bedrooms)
  tab.press_in("Room at 200,0", "enter")
  for _ in 0..3 { tab.press("tab") }
  expect tab.is_focused("Pile")
  for _ in 0..3 { tab.press("down") }
  expect (tab.value("Pile"), order_length(tab)) == ("east", "31'") and tab.is_focused("Pile")

  // This is also the Walkway tool's key.
  tab.press("w")
  expect tab.value("Pile") == "west"
}

test "a room's pile can be chosen with only a finger" {
  tab = Screen.phone.open(bedrooms)
  tap_at(tab, 260, 100)
  tab.tap("Pile")
  tab.type("Pile", "East")
  expect order_length(tab) == "31'" and not tab.overflows_horizontally(css("html"))
}

const clash = "Joined floor needs one pile, so that seams match."

test "a room's choice of pile goes to its closet too, as one edit, even if it's As the plan" {
  set_time_limit(2m)
  floor = [
    room(0, 0, 180, 132),
    room(180, 20, 6, 30, kind: :doorway),
    room(186, 0, 30, 72, kind: :closet),
    room(0, 200, 132, 180),
  ]
  start = plan_of(floor, pins: [pin(:vertical, 183, 35)])
  tab = open_with(start)
  expect order_length(tab) == `38' 6"`
  choose_pile(tab, "Room at 0,0", "East")
  expect toasts(tab).contains("That also changed 1 other room or closet,")
  expect order_length(tab) == `34' 6"`
  for (area, choice) in [("Room at 186,0", "East"), ("Room at 0,200", "As the plan")] {
    tab.focus(area)
    expect tab.texts(css(".inspector option:checked")) == [choice]
  }

  tab.click("Undo")
  expect order_length(tab) == `38' 6"` and tab.is_disabled("Undo")
  tab.click("Redo")
  wait(20s)
  expect toasts(tab).is_empty()
  choose_pile(tab, "Room at 186,0", "As the plan")
  expect order_length(tab) == `38' 6"` and saved_plan(tab) == start
  expect toasts(tab).contains("That also changed 1 other room or closet,")
}

test "turning the example's bedroom turns seven others, and not the stairs" {
  tab = open_tab("/")
  choose_pile(tab, "Bedroom", "East")
  expect toasts(tab).contains("That also changed 7 other rooms and closets,")
  expect saved_plan(tab).areas[..8].all(area => area.pile == :east)
  expect saved_plan(tab).areas[8].pile is none
  stairs = cut_list(tab).filter(row => row.contains("Stairs, step"))
  expect stairs.size == 12 and stairs.all(row => marked_pile(tab, row.cut(' ').0) == :south)
}

test "a choice of pile that changes no other room gets no message" {
  tab = open_with(plan_of([den, door, turned(study, :south)], pins: [under_door]))
  choose_pile(tab, "Room at 0,0", "South")
  expect tab.is_enabled("Undo") and toasts(tab).is_empty()
}

test "the plan's pile waits until all of the joined rooms have their own" {
  suite = plan_of([turned(den, :south), door, study], pins: [under_door])
  tab = open_with(suite)
  expect comparison(tab) == ["No match", `17' 8"`, "No match", "No match"]
  tab.click(css("[data-pile=east]"))
  expect toasts(tab).contains(clash) and saved_plan(tab) == suite
  choose_pile(tab, "Room at 106,0", "South")
  tab.click(css("[data-pile=east]"))
  expect tab.is_visible("Pile runs east") and comparison(tab) == List.filled(4, `17' 8"`)
}

type Joining = doorway | move | side_drag | arrow | drawing

fn Joining.attempt(self, tab: BrowserTab) {
  match self {
    :doorway => {
      tab.click("Doorway")
      click_at(tab, 103, 50)
    }
    :move => {
      pull(tab, (150, 50), (150, 80))
      point(tab, 144, 80)
      tab.pointer_up()
    }
    :side_drag => {
      tab.focus("Room at 0,0")
      drag(tab, (100, 50), (106, 50))
    }
    :arrow => tab.press_in("Room at 0,0", "shift+right")
    :drawing => {
      tab.click("Closet")
      pull(tab, (-18, 0), (-6, 60))
      point(tab, 0, 60)
      tab.pointer_up()
    }
  }
}

test "whatever would join floor that runs two ways is refused, and changes nothing" {
  set_time_limit(2m)
  apart = plan_of([turned(den, :east), study])
  tab = open_with(apart)
  each(Joining.all).attempt(tab)
  expect toasts(tab).contains(clash) and saved_plan(tab) == apart and tab.is_disabled("Undo")
}

test "a choice of pile that would pass the limit on pieces is refused" {
  set_time_limit(2m)
  var start = plan_of(wide_flights(3).areas + [turned(wide_flights(4).areas[3], :east)])
  start.set_pile(:east)
  tab = open_with(start)
  choose_pile(tab, "Room at 0,600", each("As the plan", "North"))
  expect toasts(tab).contains("over 2,000 pieces") and saved_plan(tab) == start
  expect tab.value("Pile") == "east"
}

test "a file whose piles break a rule is refused with the reason" {
  set_time_limit(2m)
  file = json.encode(plan_of([turned(den, :south), door, study], pins: [under_door]))
  (good, bad, reason) = each(
    (
      `100},"pile":"south"`,
      `100},"pile":"up"`,
      "The pile of “Room at 0,0” has to be north, south, east or west.",
    ),
    (
      `100},"pile":"south"`,
      `100},"pile":"east"`,
      "“Room at 0,0” would run east, and “Room at 106,0” south.",
    ),
    (`"bottom":50}`, `"bottom":50},"pile":"south"`, "A doorway can't have a pile of its own."),
  )
  tab = open_with(Plan(:metric))
  open_text(tab, file.replace(good, bad))
  expect toasts(tab).contains(reason) and saved_plan(tab) == Plan(:metric)
}

test "a file of thousands of turned rooms is refused for its size" {
  set_time_limit(2m)
  rooms = List.filled_by(8000, at => turned(room(at % 100 * 4, at / 100 * 4, 4, 4), :east))
  tab = open_with(bedrooms)
  open_text(
    tab,
    json.encode(Plan(:imperial)).replace(`"areas":[]`, `"areas":` + json.encode(rooms)),
  )
  expect toasts(tab).contains("A plan can have 100 each of areas") and saved_plan(tab) == bedrooms
}
