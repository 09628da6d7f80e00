// What the cut list tells someone who's holding the knife.
import json
import test_tabs { BrowserTab, css, open_tab }
import ../rules/estimate { Estimate }
import ../rules/examples
import ../rules/geometry { Point }
import ../rules/plan { Plan }
import ../rules/sketches { is_enclosed, plan_of, rect, room, rough_plan, squares_of, staircase }
import ./devices { Screen }
import ./helpers { column, cut_list, holds, open_with, order_length }

with test_tabs

test "six pieces of the example have to be cut to shape, and each names what it would ruin" {
  tab = open_tab("/")
  marked = cut_list(tab).filter(row => row.contains("Cut to shape"))
  expect marked.map(row => (row.cut(' ').0, row.cut_text("Cut to shape").1?.cut('.').0)) == [
    ("A", " to spare K2, K11"),
    ("B", " to spare J, K9"),
    ("C", " to spare F"),
    ("D", " to spare K1"),
    ("F", " to spare C"),
    ("J", " to spare B, E"),
  ]
  expect tab.texts(css("tbody tr:nth-child(5) td:is(:nth-child(1), :nth-child(5), :nth-child(6))"))
    == ["E", `14' 6"`, "7'"]
  expect order_length(tab) == "83'"
}

fn closet_in_a_notch() -> Plan {
  var plan =
    plan_of([room(0, 0, 120, 138), room(120, 0, 96, 60), room(300, 0, 60, 48, kind: :closet)])
  plan.set_pile(:east)
  plan
}

test "a piece with a closet in its notch has its corners listed, on screen and on paper" {
  tab = open_with(closet_in_a_notch())
  tab.set_printing(each(false, true))
  corners = `(0", 0") (18' 6", 0") (18' 6", 5' 6") (10' 6", 5' 6") (10' 6", 12') (0", 12')`
  expect cut_list(tab) == [
    `A Room at 0,0 + Room at 120,0 12' 18' 6" 0" 0" New length Cut to shape to spare B. Corners (along, across): `
      + corners,
    `B Room at 300,0 4' 6" 5' 6" 10' 6" 5' 6" Leftover of A`,
  ]
  expect tab.texts(css(".cut-list th"))[2..6] == ["Width", "Length", "Starts at", "Across"]
  expect order_length(tab) == `18' 6"`
}

fn inches(text: Str) -> Int {
  :length(length) = Plan(:imperial).units.read_length(text) else panic("{text} isn't a length")
  length.nearest
}

// Reads text such as `(0", 0") (5', 0")`.
fn corners_in(text: Str) -> List<Point> {
  text.replace("(along, across)", "").split('(').list()[1..].map(pair => {
    (along, across) = pair.cut(')').0.cut(',')
    Point { x: inches(along), y: inches(across else "") }
  })
}

// The squares of roll that someone would cut out for each row, going by what the page shows.
fn cut_as_listed(tab: BrowserTab) -> List<Set<Point>> {
  (widths, lengths) = (column(tab, 3).map(inches), column(tab, 4).map(inches))
  (starts, acrosses) = (column(tab, 5).map(inches), column(tab, 6).map(inches))
  rows = cut_list(tab)
  List.filled_by(rows.size, at => {
    squares = squares_of(rect(starts[at], acrosses[at], lengths[at], widths[at]))
    shape = rows[at].cut_text("Cut to shape").1 else return Set.of(squares)
    rings = shape.split_text("hole").list().map(corners_in)
    Set.of(squares.filter(square => is_enclosed(square, rings)))
  })
}

// The closet is cut from the middle of the ring.
const ring_and_closet = plan_of([
  room(0, 0, 130, 30), room(0, 30, 30, 70), room(100, 30, 30, 70), room(0, 100, 130, 30),
  room(200, 0, 50, 50),
])

test "cutting a piece as it's listed gives all of its carpet, and none of another's" {
  set_time_limit(5m)
  tab = open_tab("/")
  each(Screen.small_laptop, Screen.small_phone, Screen.paper).show(tab)
  drawn = List.filled_by(12, seed => rough_plan(u32(seed))).filter(plan => plan.areas.size > 0)
  for plan in [examples.upstairs(), ring_and_closet] + drawn {
    tab.store(:local, "plan", json.encode(plan))
    expect not tab.overflows_horizontally(css("html, .cut-list, .cut-list :has(> table)"))
    cuts = cut_as_listed(tab)
    for owner, shape in Estimate.of(plan).cutting.roll.shapes {
      carpet = shape.rects.flat_map(squares_of)
      expect carpet.all(square => cuts[owner].has(square))
      expect cuts.count(cut => carpet.any(square => cut.has(square))) == 1
    }
  }
}

test "no corner in the cut list is cut off, on a screen of any width" {
  tab = open_tab("/")
  for width in [320, 600, 770, 905, 1101] {
    tab.resize(width, 800)
    expect not tab.overflows_horizontally(css(".cut-list :has(> table)"))
    cells = tab.bounding_boxes(css("td:has(.corner)"))
    expect tab.bounding_boxes(css(".corner")).all(corner => cells.any(cell => holds(cell, corner)))
  }
}

test "a hole in a piece has its own corners in the cut list" {
  tab = open_with(ring_and_closet)
  expect tab.texts(css(".to-shape p")) == [
    "Cut to shape to spare B.",
    `Corners (along, across): (0", 0") (11' 4", 0") (11' 4", 11' 4") (0", 11' 4")`,
    `Round a hole: (3', 3') (3', 8' 4") (8' 4", 8' 4") (8' 4", 3')`,
  ]
}

test "each step is listed with its riser" {
  tab = open_with(plan_of([room(0, 0, 36, 20, kind: staircase(2, :south))]))
  expect cut_list(tab) == [
    `A1 Room at 0,0, step 1 3' 6" 2' 8" 0" 0" New length`,
    `A2 Room at 0,0, step 2 3' 6" 2' 0" 3' 6" New length`,
  ]
}

test "the Length heading sorts the cut list one way and then the other, and changes no plan" {
  tab = open_with(plan_of([room(0, 0, 60, 120), room(100, 0, 60, 48), room(200, 0, 60, 96)]))
  expect column(tab, 1) == ["A", "B", "C"]
  tab.click("Length")
  expect column(tab, 1) == ["B", "C", "A"]
  tab.click("Length")
  expect column(tab, 1) == ["A", "C", "B"] and tab.is_disabled("Undo")
}
