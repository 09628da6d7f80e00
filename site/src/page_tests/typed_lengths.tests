// What becomes of a length that's typed in the wrong unit, and so is very small.
import test_tabs
import ../rules/plan { Plan }
import ../rules/sketches { patterned, plan_of, room, straight }
import ../rules/units { Units }
import ./helpers { enter, field_notes, open_with, order_length, saved_plan }

with test_tabs

const trim = "Trim on each edge"

test "a trim that's typed in meters with no unit is refused, and zero is still no trim" {
  var plan = Plan(:metric)
  plan.add_area(room(0, 0, 400, 500))
  tab = open_with(plan)
  enter(tab, trim, "0.05")
  expect (tab.value(trim), order_length(tab)) == ("5 cm", "10.20 m")
  expect field_notes(tab) == ["That would round to 0 cm. A bare number here is centimeters."]
  enter(tab, trim, "0")
  expect (tab.value(trim), order_length(tab), field_notes(tab)) == ("0 cm", "5.00 m", [])
  enter(tab, trim, "0.05 m")
  expect (tab.value(trim), order_length(tab)) == ("5 cm", "10.20 m")
}

test "so is one that's typed in feet" {
  plan = plan_of([room(0, 0, 100, 100)])
  tab = open_with(plan)
  enter(tab, trim, "0.25")
  expect saved_plan(tab) == plan
  expect field_notes(tab) == [`That would round to 0". A bare number here is inches.`]
}

// These are the fields that take zero, which there means none at all.
test "no field takes a length that's more than zero as zero, however it's written" {
  set_time_limit(5m)
  (field, units) = (each(trim, "Repeat along", "Repeat across"), each(Units.all))
  (large, small) = if units == :imperial { ("'", `"`) } else { (" m", " cm") }
  tab = open_with(patterned(Plan(units), pattern: straight(20, 20)))
  for number in ["0.5", "0,49", ".04", "0.004", "0.0000000001"] {
    for typed in [number, number + large, number + small, "0{large} 0{number}"] {
      enter(tab, field, typed)
      plan = saved_plan(tab)
      expect plan.trim > 0 and plan.pattern.along > 0 and plan.pattern.across > 0
    }
  }

  for typed in ["0", "0.00", "0" + large, "0{large} 0{small}"] {
    enter(tab, field, "2")
    enter(tab, field, typed)
    expect (tab.value(field), field_notes(tab)) == (units.length_text(0), [])
  }
}
