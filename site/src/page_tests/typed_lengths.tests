// What a field takes, what it refuses, and what becomes of typing that's left without Enter.
import json
import test_tabs { BrowserTab, css, wait }
import ../rules/plan { Plan }
import ../rules/sketches {
  half_drop, patterned, pin, plan_of, rect, room, staircase, straight, walkway,
}
import ../rules/units { Units }
import ./devices { Hand }
import ./helpers {
  areas, click_at, drag, enter, field_notes, open_text, open_with, order_length, pull, saved_plan,
  seams, selection, set_repeats, tap_at, toasts,
}
import ./plans { rooms_and_a_seam, wide_den }

with test_tabs

test "a mistake in a field is explained, and changes nothing" {
  tab = open_with(rooms_and_a_seam)
  click_at(tab, 60, 60)
  enter(tab, "Name", " ")
  enter(tab, "West to east", "wide")
  expect field_notes(tab) == ["Write it like 10'."]
  enter(tab, "West to east", "900")
  expect field_notes(tab) == [`It can be from 2" to 200'.`]
  expect (tab.value("Name"), tab.value("West to east")) == ("Room at 0,0", "10'")
  expect tab.is_disabled("Undo") and not tab.has_text(css(".toasts"), "wasn't changed")
}

const trim = "Trim on each edge"

test "a trim that's typed in meters with no unit is refused, and zero is still no trim" {
  var plan = Plan(:metric)
  plan.add_area(room(0, 0, 400, 500))
  tab = open_with(plan)
  enter(tab, trim, "0.05")
  expect (tab.value(trim), order_length(tab)) == ("5 cm", "10.20 m")
  expect field_notes(tab) == ["That would round to 0 cm. A bare number here is centimeters."]
  enter(tab, trim, "0")
  expect (tab.value(trim), order_length(tab), field_notes(tab)) == ("0 cm", "5.00 m", [])
  enter(tab, trim, "0.05 m")
  expect (tab.value(trim), order_length(tab)) == ("5 cm", "10.20 m")
}

test "a trim that's typed in feet with no unit is refused" {
  plan = plan_of([room(0, 0, 100, 100)])
  tab = open_with(plan)
  enter(tab, trim, "0.25")
  expect saved_plan(tab) == plan
  expect field_notes(tab) == [`That would round to 0". A bare number here is inches.`]
}

// These are the fields that take zero, which there means none at all.
test "no field takes a length that's more than zero as zero, however it's written" {
  set_time_limit(5m)
  (field, units) = (each(trim, "Repeat along", "Repeat across"), each(Units.all))
  (large, small) = if units == :imperial { ("'", `"`) } else { (" m", " cm") }
  tab = open_with(patterned(Plan(units), pattern: straight(20, 20)))
  for number in ["0.5", "0,49", ".04", "0.004", "0.0000000001"] {
    for typed in [number, number + large, number + small, "0{large} 0{number}"] {
      enter(tab, field, typed)
      plan = saved_plan(tab)
      expect plan.trim > 0 and plan.pattern.along > 0 and plan.pattern.across > 0
    }
  }

  for typed in ["0", "0.00", "0" + large, "0{large} 0{small}"] {
    enter(tab, field, "2")
    enter(tab, field, typed)
    expect (tab.value(field), field_notes(tab)) == (units.length_text(0), [])
  }
}

test "a trim is rounded and a repeat isn't, and either is refused for its range first" {
  tab = open_with(plan_of([room(0, 0, 120, 120)]))
  enter(tab, trim, "1/2")
  expect field_notes(tab) == [`Write it like 3".`]
  enter(tab, trim, "21")
  expect field_notes(tab) == [`It can be from 0" to 1' 8".`]
  enter(tab, trim, "0.5")
  expect (tab.value(trim), order_length(tab), field_notes(tab)) == (`1"`, `10' 2"`, [])
  enter(tab, "Repeat along", "0.25")
  expect field_notes(tab).join("").starts_with("A repeat has to be whole inches")
  enter(tab, "Repeat along", "72.6")
  expect field_notes(tab) == [`It can be from 0" to 6'.`]
}

test "a bare repeat is centimeters in a metric plan, and can be up to 2 m" {
  var plan = Plan(:metric)
  plan.set_pile(:east)
  plan.add_area(room(0, 0, 600, 450))
  tab = open_with(plan)
  set_repeats(tab, "64", "0.5 m")
  expect order_length(tab) == "12.50 m"
  set_repeats(tab, "200", "201")
  expect field_notes(tab) == ["It can be from 0 cm to 2.00 m."]
  expect saved_plan(tab).pattern == straight(200, 50)
}

test "a repeat that isn't whole, or is too long, is refused with a reason" {
  set_time_limit(2m)
  tab = open_with(patterned(wide_den))
  field = each("Repeat along", "Repeat across")
  enter(tab, field, each(`4.5"`, `4 1/2"`, "4½"))
  expect field_notes(tab) == [
    "A repeat has to be whole inches, since a rounded one would drift. Type a multiple of it, such as 9 for 4.5.",
  ]
  enter(tab, field, "7'")
  expect field_notes(tab) == [`It can be from 0" to 6'.`]
  expect saved_plan(tab) == patterned(wide_den) and tab.is_disabled("Undo")
}

const drop_advice = "A repeat has to be whole inches, since a rounded one would drift. Enter a multiple of a half drop as a straight match, with an even multiple across."

test "a half drop's repeat that isn't whole is refused with the advice to use a straight match" {
  set_time_limit(2m)
  start = patterned(wide_den, pattern: half_drop(18, 18))
  tab = open_with(start)
  enter(tab, each("Repeat along", "Repeat across"), "4.5")
  expect field_notes(tab) == [drop_advice] and saved_plan(tab) == start
}

test "the advice for a straight match doesn't stay once Half drop is on" {
  tab = open_with(patterned(wide_den))
  enter(tab, "Repeat across", "4.5")
  expect tab.screen().contains("such as 9 for 4.5")
  tab.click("Half drop")
  expect tab.is_checked("Half drop") and not tab.screen().contains("such as 9 for 4.5")
}

test "Half drop leaves the note under a field that isn't a repeat" {
  tab = open_with(patterned(wide_den))
  enter(tab, trim, "21")
  tab.click("Half drop")
  expect tab.is_checked("Half drop") and field_notes(tab) == [`It can be from 0" to 1' 8".`]
}

type Route = entered | fraction | left_behind | filed

test "however a repeat that isn't whole comes in, the advice suits the kind of match" {
  set_time_limit(5m)
  (route, is_half_drop) = (each(Route.all), each(true, false))
  start =
    patterned(wide_den, pattern: if is_half_drop { half_drop(18, 20) } else { straight(18, 20) })
  tab = open_with(start)
  match route {
    :entered => enter(tab, "Repeat across", "4.5")
    :fraction => enter(tab, "Repeat along", "4 1/2")
    :left_behind => {
      tab.type("Repeat along", "4.5")
      click_at(tab, 60, 60)
    }
    :filed => open_text(tab, json.encode(start).replace(`"across":20`, `"across":4.5`))
  }

  expect tab.screen().contains(drop_advice) == is_half_drop
  expect tab.screen().contains("such as 9 for 4.5") != is_half_drop and saved_plan(tab) == start
}

const far_apart = plan_of([room(0, 0, 100, 100), room(200, 0, 100, 100)])

test "a size that's typed goes to its own room, when another is clicked" {
  tab = open_with(rooms_and_a_seam)
  click_at(tab, 60, 60)
  tab.type("North to south", "5")
  click_at(tab, 200, 60)
  expect areas(tab) == ["M0 0H120V60H0Z", "M126 0H246V240H126Z"]
  expect tab.value("North to south") == "20'"
}

test "a size that's typed goes to its own room, when a finger taps another" {
  tab = open_with(far_apart)
  tap_at(tab, 50, 50)
  tab.type("West to east", "10'")
  tap_at(tab, 250, 50)
  expect areas(tab) == ["M0 0H120V100H0Z", "M200 0H300V100H200Z"]
  expect selection(tab) == ["Room at 200,0"] and tab.value("West to east") == `8' 4"`
  tab.tap("Undo")
  expect areas(tab)[0] == "M0 0H100V100H0Z" and tab.is_disabled("Undo")
}

test "a size that's typed is taken when a finger taps the empty paper" {
  tab = open_with(far_apart)
  tap_at(tab, 50, 50)
  tab.type("West to east", "10'")
  tap_at(tab, 160, 50)
  expect areas(tab)[0] == "M0 0H120V100H0Z" and selection(tab).is_empty()
}

const busy_plan = plan_of(
  [room(0, 0, 100, 100), room(200, 0, 40, 100, kind: staircase(9, :south)), room(0, 140, 240, 100)],
  pins: [pin(:vertical, 70, 50), pin(:vertical, 60, 190)],
  walkways: [walkway(100, 210, 160, 210)],
)

// Each field that's typed in, with a point that selects its owner, and an entry that it takes. The
// width removes a seam, and the depth makes the board zoom out.
table Field | label: Str                            | x: Int | y: Int | entry: Str {
  area_name | "Name"                                | 30     | 50     | "Den"
  width     | "West to east"                        | 30     | 50     | "5'"
  depth     | "North to south"                      | 30     | 50     | "40'"
  riser     | "Riser"                               | 220    | 50     | `7"`
  distance  | "From the west side of “Room at 0,0”" | 70     | 50     | "3'"
  roll      | "Roll width"                          | 30     | 50     | "15'"
  trim      | "Trim on each edge"                   | 30     | 50     | `4"`
}

fn Field.open(self, hand: Hand) -> BrowserTab {
  tab = open_with(busy_plan)
  hand.press_at(tab, @x, @y)
  tab
}

// Closes the tab, and gives the plan that it saved and what was selected.
fn outcome(tab: BrowserTab) -> (Plan, List<Text>) {
  found = (saved_plan(tab), selection(tab))
  tab.close()
  found
}

test "a tap on the paper takes what's in any field, as Enter would" {
  set_time_limit(5m)
  field = each(Field.all)
  entered = field.open(:mouse)
  enter(entered, field.label, field.entry)
  expect entered.is_enabled("Undo")
  (plan, _) = outcome(entered)

  tapped = field.open(:finger)
  tapped.type(field.label, field.entry)
  tap_at(tapped, 160, 50)
  expect outcome(tapped) == (plan, [])
}

type Exit = own_room | other_room | seam | forced_seam | walkway | seam_drag | button

fn Exit.leave(self, tab: BrowserTab, hand: Hand) {
  match self {
    :own_room => hand.press_at(tab, 30, 50)
    :other_room => hand.press_at(tab, 20, 170)
    :seam => hand.press_at(tab, 60, 170)
    :forced_seam => hand.press_at(tab, 198, 170)
    :walkway => hand.press_at(tab, 130, 210)
    :seam_drag => hand.drag(tab, (60, 170), (90, 170))
    :button => hand.press(tab, "Closet")
  }
}

test "wherever a finger leaves an entry for, it's taken, and the press does what a mouse's would" {
  set_time_limit(5m)
  (field, exit) = (each(Field.width, Field.depth), each(Exit.all))
  var outcomes = List<(Plan, List<Text>)>()
  for hand in Hand.all {
    tab = field.open(hand)
    tab.type(field.label, field.entry)
    exit.leave(tab, hand)
    outcomes.push(outcome(tab))
  }

  typed = if field == :width { rect(0, 0, 60, 100) } else { rect(0, -380, 100, 480) }
  expect outcomes[0].0.areas[0].rect == typed and outcomes[0] == outcomes[1]
}

test "a size that can't be read is refused with a reason, though its field goes" {
  tab = open_with(far_apart)
  click_at(tab, 50, 50)
  tab.type("West to east", "1o")
  click_at(tab, 250, 50)
  expect toasts(tab).contains(`“West to east” wasn't changed. Write it like 8' 4".`)
  expect selection(tab) == ["Room at 200,0"] and tab.is_disabled("Undo")
}

test "a blank name is refused with a reason" {
  tab = open_with(far_apart)
  click_at(tab, 50, 50)
  enter(tab, "Name", " ")
  expect toasts(tab).contains("A name can't be blank.") and tab.value("Name") == "Room at 0,0"
}

test "an entry in the middle of a drag is refused with a reason" {
  tab = open_with(far_apart)
  pull(tab, (50, 50), (50, 80))
  tab.focus("West to east")
  enter(tab, "West to east", "10'")
  expect toasts(tab).contains("Finish the drag first.")
}

test "whatever is left in any field is either taken or refused with a reason" {
  set_time_limit(5m)
  (field, hand) = (each(Field.all), each(Hand.all))
  tab = open_with(busy_plan)

  // No field takes a blank, and only a name can be 900.
  for entry in [" ", "900"] {
    hand.press_at(tab, field.x, field.y)
    expect toasts(tab).is_empty()
    tab.type(field.label, entry)
    hand.press_at(tab, 160, 50)
    is_taken = field == :area_name and entry == "900"
    expect (tab.is_enabled("Undo"), toasts(tab).is_empty()) == (is_taken, is_taken)
    wait(10s)
  }
}

test "a press that also ends an entry takes the right seam, though the entry removed another" {
  pins = [pin(:vertical, 90, 60), pin(:vertical, 156, 60)]
  tab = open_with(plan_of([room(0, 0, 120, 120), room(126, 0, 120, 240)], pins: pins))
  click_at(tab, 30, 60)
  tab.type("West to east", "5")
  drag(tab, (156, 100), (198, 100))
  expect seams(tab) == ["M198 0L198 240"]
}
