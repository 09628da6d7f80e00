// Quoting patterned carpet.
import json
import test_tabs { BrowserTab, css, open_blank_tab, open_tab }
import ../rules/geometry { Direction }
import ../rules/plan { Plan }
import ../rules/sketches { half_drop, patterned, pin, plan_of, room, staircase, straight }
import ./helpers {
  click_at, cut_list, dashed_seams, drag, enter, open_text, open_with, order_length, pull,
  saved_plan, set_repeats, toasts,
}
import ./plans { wide_den }

with test_tabs

test "a pattern moves the fill strip along the roll, and a reload or a download keeps it" {
  set_time_limit(2m)
  tab = open_with(wide_den)
  expect (order_length(tab), tab.value("Repeat along"), tab.value("Repeat across"))
    == ("41'", `0"`, `0"`)
  set_repeats(tab, "48", "36")
  expect (order_length(tab), dashed_seams(tab)) == (`44' 6"`, ["M138 0L138 240"])
  expect cut_list(tab)
    == [`A Room at 0,0 12' 20' 6" 0" 0" New length`, `B Room at 0,0 4' 20' 6" 24' 2' 6" New length`]

  tab.click("Half drop")
  tab.reload()
  expect order_length(tab) == `42' 6"` and tab.is_checked("Half drop")
  expect cut_list(tab)[1] == `B Room at 0,0 4' 20' 6" 22' 5' 6" New length`

  tab.click("Download")
  other = open_tab("/", browser: "office")
  other.add_file("den.json", "application/json", tab.downloads()[0].body)
  other.type(css("input[type=file]"), "den.json")
  expect saved_plan(other) == patterned(wide_den, pattern: half_drop(48, 36))
}

test "clicking a pattern's dashed seams pins them, and changes neither the pieces nor the order" {
  set_time_limit(2m)
  tab = open_with(patterned(plan_of([room(0, 0, 300, 180)])))
  pieces = cut_list(tab)
  expect dashed_seams(tab) == ["M138 0L138 180", "M246 0L246 180"]
  for x in each([138, 246], [246, 138]) {
    click_at(tab, x, 20)
    expect (order_length(tab), cut_list(tab)) == (`47' 6"`, pieces)
  }

  expect dashed_seams(tab) == []
}

test "rooms needn't match under a door, and one Undo has them match again" {
  rooms = [room(0, 0, 132, 120), room(138, 0, 132, 120), room(132, 40, 6, 30, kind: :doorway)]
  tab = open_with(patterned(plan_of(rooms, pins: [pin(:vertical, 135, 50)])))
  expect (order_length(tab), dashed_seams(tab)) == (`34' 6"`, ["M246 0L246 120"])
  tab.click("Match under doors")
  expect (order_length(tab), dashed_seams(tab)) == ("21'", [])
  tab.click("Undo")
  expect order_length(tab) == `34' 6"` and tab.is_checked("Match under doors")
}

test "a half drop is refused with an odd repeat along, or none across, whichever is set first" {
  set_time_limit(2m)
  (along, across, reason) = each((27, 36, "an even repeat along"), (48, 0, "both along and across"))
  start = patterned(wide_den, pattern: each(straight(along, across), half_drop(48, 36)))
  tab = open_with(start)
  if start.pattern.is_half_drop {
    set_repeats(tab, "{along}", "{across}")
  } else {
    tab.click("Half drop")
  }

  expect toasts(tab).contains(reason) and saved_plan(tab) == start
  expect tab.is_checked("Half drop") == start.pattern.is_half_drop
}

test "whatever would leave the roll too narrow for a repeat across is refused" {
  tab = open_with(patterned(wide_den, pattern: straight(48, 68)))
  enter(tab, "Roll width", "6'")
  expect toasts(tab).contains(`would need a roll that's 6' 2" wide.`) and tab.is_disabled("Undo")
  enter(tab, "Roll width", `6' 2"`)
  narrow = saved_plan(tab)
  expect narrow.roll_width == 74

  enter(tab, "Trim on each edge", "4")
  expect toasts(tab).contains(`6' 4" wide.`)
  enter(tab, "Repeat across", "69")
  expect toasts(tab).contains(`6' 3" wide.`)
  tab.click("Stairs")
  drag(tab, (192, 0), (228, 120))
  expect toasts(tab).contains(`6' 10" wide.`) and saved_plan(tab) == narrow
}

test "a file whose pattern breaks a rule is refused with that rule, in the file's own units" {
  set_time_limit(2m)
  stairs = plan_of([room(0, 0, 36, 120, kind: staircase(12, :south))])
  file = json.encode(patterned(stairs, pattern: half_drop(48, 68)))
  tab = open_with(Plan(:metric))
  (good, bad, reason) = each(
    (`"along":48`, `"along":4.5`, "has to be whole inches"),
    (`"along":48`, `"along":84`, `can be from 0" to 6'.`),
    (`"across":68`, `"across":-1`, `can be from 0" to 6'.`),
    (`"along":48`, `"along":27`, "needs an even repeat along"),
    (`"across":68`, `"across":0`, "needs a repeat both along and across"),
    (`"roll_width":144`, `"roll_width":81`, `would need a roll that's 6' 10" wide.`),
  )
  open_text(tab, file.replace(good, bad))
  expect toasts(tab).contains(reason) and saved_plan(tab) == Plan(:metric)
}

test "a plan from before there were patterns is plain, as a save, under New or as a file" {
  set_time_limit(2m)
  older = [
    `{"units":"imperial","roll_width":144,"trim":3,"pile":"south","pins":[],"walkways":[],"areas":[`,
    `{"name":"Den","kind":"room","rect":{"left":0,"top":0,"right":180,"bottom":240}}]}`,
  ].join("")
  tab = open_blank_tab()
  source = each("save", "shelf", "file")
  if source == "save" { tab.store(:local, "plan", older) }
  if source == "shelf" { tab.store(:local, "replaced", `{"plans":[` + older + "]}") }
  tab.visit("/")
  if source == "file" { open_text(tab, older) }
  if source == "shelf" {
    tab.click("New")
    tab.click("Bring back “Den”, 1 area")
  }

  expect (order_length(tab), tab.value("Repeat along"), tab.value("Repeat across"))
    == ("41'", `0"`, `0"`)
  expect tab.is_checked("Match under doors") and not tab.is_checked("Half drop")
}

fn added(tab: BrowserTab) -> Text { tab.texts(css("#order-pattern")).join("") }

test "the order says what the pattern adds, and both follow a drag" {
  set_time_limit(2m)
  tab = open_with(patterned(wide_den))
  expect added(tab) == `The pattern adds 3' 6".`

  // The room's pieces are then 23' 6" long, and still start 24' apart.
  tab.focus("Room at 0,0")
  pull(tab, (90, 240), (90, 276))
  expect (order_length(tab), added(tab)) == (`47' 6"`, `The pattern adds 6".`)
}

test "the order names no cost for plain carpet, or for a pattern that adds nothing" {
  floor = [room(0, 0, 84, 144), room(90, 0, 36, 60), room(84, 12, 6, 30, kind: :doorway)]
  plan = plan_of(floor, pins: [pin(:vertical, 87, 20)])
  tab = open_with(each(plan, patterned(plan, pattern: straight(12, 12))))
  expect (order_length(tab), added(tab)) == (`12' 6"`, "")
  expect cut_list(tab)[1].contains("Leftover of A")
}

test "the cut list states the repeats and the kind of match, on paper too" {
  tab = open_with(wide_den)
  tab.set_printing(true)
  expect tab.count(css("#cut-pattern, .patterned")) == 0
  var loose = patterned(wide_den, pattern: straight(18, 0))
  loose.matches_under_doors = false
  for (plan, note) in [
    (
      patterned(wide_den),
      "Straight match, with a repeat of 4' along the roll and a repeat of 3' across it.",
    ),
    (
      patterned(wide_den, pattern: half_drop(24, 9)),
      `Half drop, with a repeat of 2' along the roll and a repeat of 9" across it.`,
    ),
    (
      loose,
      `Straight match, with a repeat of 1' 6" along the roll and no repeat across it. Seams drawn under doors needn't match.`,
    ),
  ] {
    tab.store(:local, "plan", json.encode(plan))
    expect tab.texts(css("#cut-pattern")) == [note] and tab.is_visible(css("#cut-pattern"))
  }
}

test "each piece on the floor has the pattern of the place that it's cut from, with any pile" {
  set_time_limit(2m)
  var plan =
    patterned(plan_of([room(0, 0, 180, 240), room(180, 0, 40, 60)]), pattern: half_drop(48, 36))
  plan.set_pile(each(Direction.all))
  tab = open_with(plan)
  for motif in ["#floor-motif", "#roll-motif"] {
    expect ["width", "height"].map(size => tab.attribute(css(motif), size) else "") == ["48", "72"]
  }

  for name in ["A", "B"] {
    on_floor = css("[data-piece={name}] .patterned")
    expect tab.attribute(on_floor, "d") == tab.attribute(css("#roll [data-cut={name}] .kept"), "d")
    expect tab.is_visible(css("#roll [data-cut={name}] .patterned"))
    (marked, floor) =
      (tab.bounding_box(on_floor), tab.bounding_box(css("[data-piece={name}] .carpet")))
    expect [marked.x - floor.x, marked.y - floor.y, marked.width - floor.width].all(
      it => it.abs() < 0.1
    )
  }
}
