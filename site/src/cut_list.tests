// What the cut list tells someone who's holding the knife.
import test_tabs { css, open_tab }
import ./driving { cut_list, open_with, order_length }
import ./rules/plan { Plan }
import ./rules/sketches { plan_of, room }

with test_tabs

test "four pieces of the example have to be cut to shape, and each names what it would ruin" {
  tab = open_tab("/")
  marked = cut_list(tab).filter(row => row.contains("Cut to shape"))
  expect marked.map(row => (row.cut(' ').0, row.cut_text("Cut to shape").1?.cut('.').0))
    == [("A", " to spare B"), ("C", " to spare F"), ("F", " to spare C"), ("J", " to spare E")]
  expect tab.texts(css("tbody tr:nth-child(5) td:is(:nth-child(1), :nth-child(5), :nth-child(6))"))
    == ["E", `14' 6"`, `6' 6"`]
  expect order_length(tab) == "84'"
}

fn closet_in_a_notch() -> Plan {
  var plan =
    plan_of([room(0, 0, 120, 138), room(120, 0, 96, 60), room(300, 0, 60, 48, kind: :closet)])
  plan.pile = :east
  plan
}

test "a piece with a closet in its notch has its corners listed, on screen and on paper" {
  tab = open_with(closet_in_a_notch())
  tab.set_printing(each(false, true))
  corners = `(0", 0") (18' 6", 0") (18' 6", 5' 6") (10' 6", 5' 6") (10' 6", 12') (0", 12')`
  expect cut_list(tab) == [
    `A Room at 0,0 + Room at 120,0 12' 18' 6" 0" 0" New length Cut to shape to spare B. Corners: `
      + corners,
    `B Room at 300,0 4' 6" 5' 6" 10' 6" 5' 6" Leftover of A`,
  ]
  expect order_length(tab) == `18' 6"`
}
