// What becomes of typing when the person goes elsewhere without pressing Enter.
import test_tabs { BrowserTab, wait }
import ../rules/plan { Plan }
import ../rules/sketches { pin, plan_of, rect, room, staircase, walkway }
import ./devices { Hand }
import ./helpers { areas, click_at, enter, open_with, pull, saved_plan, selection, tap_at, toasts }

with test_tabs

const far_apart = plan_of([room(0, 0, 100, 100), room(200, 0, 100, 100)])

test "a size that's typed goes to its own room, when a finger taps another" {
  tab = open_with(far_apart)
  tap_at(tab, 50, 50)
  tab.type("West to east", "10'")
  tap_at(tab, 250, 50)
  expect areas(tab) == ["M0 0H120V100H0Z", "M200 0H300V100H200Z"]
  expect selection(tab) == ["Room at 200,0"] and tab.value("West to east") == `8' 4"`
  tab.tap("Undo")
  expect areas(tab)[0] == "M0 0H100V100H0Z" and tab.is_disabled("Undo")
}

test "a size that's typed is taken when a finger taps the empty sheet" {
  tab = open_with(far_apart)
  tap_at(tab, 50, 50)
  tab.type("West to east", "10'")
  tap_at(tab, 160, 50)
  expect areas(tab)[0] == "M0 0H120V100H0Z" and selection(tab).is_empty()
}

const busy_plan = plan_of(
  [room(0, 0, 100, 100), room(200, 0, 40, 100, kind: staircase(9, :south)), room(0, 140, 240, 100)],
  pins: [pin(:vertical, 70, 50), pin(:vertical, 60, 190)],
  walkways: [walkway(100, 210, 160, 210)],
)

// Each field that's typed in, with a point that selects its owner, and an entry that it takes. The
// width removes a seam, and the depth makes the board zoom out.
table Field | label: Str                            | x: Int | y: Int | entry: Str {
  area_name | "Name"                                | 30     | 50     | "Den"
  width     | "West to east"                        | 30     | 50     | "5'"
  depth     | "North to south"                      | 30     | 50     | "40'"
  riser     | "Riser"                               | 220    | 50     | `7"`
  distance  | "From the west side of “Room at 0,0”" | 70     | 50     | "3'"
  roll      | "Roll width"                          | 30     | 50     | "15'"
  trim      | "Trim on each edge"                   | 30     | 50     | `4"`
}

fn Field.open(self, hand: Hand) -> BrowserTab {
  tab = open_with(busy_plan)
  hand.press_at(tab, @x, @y)
  tab
}

// Closes the tab, and gives the plan that it saved and what was selected.
fn outcome(tab: BrowserTab) -> (Plan, List<Text>) {
  found = (saved_plan(tab), selection(tab))
  tab.close()
  found
}

test "a tap on the sheet takes what's in any field, as Enter would" {
  set_time_limit(5m)
  field = each(Field.all)
  entered = field.open(:mouse)
  enter(entered, field.label, field.entry)
  expect entered.is_enabled("Undo")
  (plan, _) = outcome(entered)

  tapped = field.open(:finger)
  tapped.type(field.label, field.entry)
  tap_at(tapped, 160, 50)
  expect outcome(tapped) == (plan, [])
}

type Exit = own_room | other_room | seam | forced_seam | walkway | seam_drag | button

fn Exit.leave(self, tab: BrowserTab, hand: Hand) {
  match self {
    :own_room => hand.press_at(tab, 30, 50)
    :other_room => hand.press_at(tab, 20, 170)
    :seam => hand.press_at(tab, 60, 170)
    :forced_seam => hand.press_at(tab, 198, 170)
    :walkway => hand.press_at(tab, 130, 210)
    :seam_drag => hand.drag(tab, (60, 170), (90, 170))
    :button => hand.press(tab, "Closet")
  }
}

test "wherever a finger leaves an entry for, it's taken, and the press does what a mouse's would" {
  set_time_limit(5m)
  (field, exit) = (each(Field.width, Field.depth), each(Exit.all))
  var outcomes = List<(Plan, List<Text>)>()
  for hand in Hand.all {
    tab = field.open(hand)
    tab.type(field.label, field.entry)
    exit.leave(tab, hand)
    outcomes.push(outcome(tab))
  }

  typed = if field == :width { rect(0, 0, 60, 100) } else { rect(0, -380, 100, 480) }
  expect outcomes[0].0.areas[0].rect == typed and outcomes[0] == outcomes[1]
}

test "a size that can't be read is refused with a reason, though its field goes" {
  tab = open_with(far_apart)
  click_at(tab, 50, 50)
  tab.type("West to east", "1o")
  click_at(tab, 250, 50)
  expect toasts(tab).contains(`“West to east” wasn't changed. Write it like 8' 4".`)
  expect selection(tab) == ["Room at 200,0"] and tab.is_disabled("Undo")
}

test "a blank name is refused with a reason" {
  tab = open_with(far_apart)
  click_at(tab, 50, 50)
  enter(tab, "Name", " ")
  expect toasts(tab).contains("A name can't be blank.") and tab.value("Name") == "Room at 0,0"
}

test "an entry in the middle of a drag is refused with a reason" {
  tab = open_with(far_apart)
  pull(tab, (50, 50), (50, 80))
  tab.focus("West to east")
  enter(tab, "West to east", "10'")
  expect toasts(tab).contains("Finish the drag first.")
}

test "whatever is left in any field is either taken or refused with a reason" {
  set_time_limit(5m)
  (field, hand) = (each(Field.all), each(Hand.all))
  tab = open_with(busy_plan)

  // No field takes a blank, and only a name can be 900.
  for entry in [" ", "900"] {
    hand.press_at(tab, field.x, field.y)
    expect toasts(tab).is_empty()
    tab.type(field.label, entry)
    hand.press_at(tab, 160, 50)
    is_taken = field == :area_name and entry == "900"
    expect (tab.is_enabled("Undo"), toasts(tab).is_empty()) == (is_taken, is_taken)
    wait(10s)
  }
}
