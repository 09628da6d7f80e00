// How page tests start the planner, work its board and read what it shows.
import json
import test_tabs { BoundingBox, BrowserTab, css, open_blank_tab }
import ../rules/plan { Plan }

pub fn open_with(plan: Plan) -> BrowserTab {
  tab = open_blank_tab()
  tab.store(:local, "plan", json.encode(plan))
  tab.visit("/")
  tab
}

pub fn open_file(tab: BrowserTab, name: Str, plan: Plan) {
  tab.add_file(name, "application/json", json.encode(plan).bytes)
  tab.type(css("input[type=file]"), name)
}

pub fn open_text(tab: BrowserTab, text: Str) {
  tab.add_file("plan.json", "application/json", text.bytes)
  tab.type(css("input[type=file]"), "plan.json")
}

pub fn saved_plan(tab: BrowserTab) -> Plan { json.decode<Plan>(tab.stored(:local, "plan") else "") }

// Points are in the plan's own units.
pub fn point(tab: BrowserTab, x: Int, y: Int) { tab.point_at(css("#floor"), F64(x), F64(y)) }

// Drags, and doesn't let go.
pub fn pull(tab: BrowserTab, from: (Int, Int), to: (Int, Int)) {
  point(tab, from.0, from.1)
  tab.pointer_down()
  point(tab, to.0, to.1)
}

pub fn drag(tab: BrowserTab, from: (Int, Int), to: (Int, Int)) {
  pull(tab, from, to)
  tab.pointer_up()
}

pub fn click_at(tab: BrowserTab, x: Int, y: Int) {
  point(tab, x, y)
  tab.pointer_down()
  tab.pointer_up()
}

pub fn tap_at(tab: BrowserTab, x: Int, y: Int) {
  tab.finger_down(css("#floor"), F64(x), F64(y))
  tab.finger_up()
}

pub fn enter(tab: BrowserTab, field: Str, text: Str) {
  tab.type(field, text)
  tab.press("enter")
}

pub fn set_repeats(tab: BrowserTab, along: Str, across: Str) {
  enter(tab, "Repeat along", along)
  enter(tab, "Repeat across", across)
}

// The path of each match, in the plan's own units.
pub fn paths(tab: BrowserTab, selector: Str) -> List<Text> {
  List.filled_by(tab.count(css(selector)), index => {
    tab.attribute(css(":nth-child({index + 1} of {selector})"), "d") else ""
  })
}

pub fn areas(tab: BrowserTab) -> List<Text> { paths(tab, ".area") }
pub fn seams(tab: BrowserTab) -> List<Text> { paths(tab, ".seam") }
pub fn dashed_seams(tab: BrowserTab) -> List<Text> { paths(tab, ".seam.forced") }

pub fn order_length(tab: BrowserTab) -> Text { tab.texts(css("#order-length")).join("") }
pub fn toasts(tab: BrowserTab) -> Text { tab.texts(css(".toasts")).join("") }
pub fn warnings(tab: BrowserTab) -> List<Text> { tab.texts(css(".warnings li")) }
pub fn field_notes(tab: BrowserTab) -> List<Text> { tab.texts(css(".field [role=alert]")) }

// The title of the selection's panel, if there is one.
pub fn selection(tab: BrowserTab) -> List<Text> { tab.texts(css(".inspector h2")) }

// What the job would take with the pile north, south, west and east.
pub fn comparison(tab: BrowserTab) -> List<Text> { tab.texts(css(".piles small")) }

pub fn cut_list(tab: BrowserTab) -> List<Text> { tab.texts(css(".cut-list tbody tr")) }

// The cut list's columns are numbered from 1.
pub fn column(tab: BrowserTab, number: Int) -> List<Text> {
  tab.texts(css(".cut-list tbody td:nth-child({number})"))
}

// Where a label is drawn, as in "translate(60 50)".
pub fn translation_of(tab: BrowserTab, selector: Str) -> Text {
  transform = tab.attribute(css(selector), "transform") else ""
  transform.cut_text(" scale").0
}

pub fn holds(outer: BoundingBox, inner: BoundingBox) -> Bool {
  outer.x <= inner.x
    and outer.y <= inner.y
    and inner.x + inner.width <= outer.x + outer.width
    and inner.y + inner.height <= outer.y + outer.height
}
