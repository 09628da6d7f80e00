// What goes to the cutting floor on paper, where nothing can be scrolled or paged.
import test_tabs { BrowserTab, css, open_tab }
import ../rules/estimate { Estimate }
import ../rules/plan { Plan }
import ../rules/sketches { plan_of, room, staircase }
import ./devices { Screen }
import ./helpers { holds, open_with }

with test_tabs

fn print(plan: Plan) -> BrowserTab {
  tab = open_with(plan)
  Screen.paper.show(tab)
  tab
}

// Each flight is 14 pieces.
fn stairwell(flights: Int) -> Plan {
  plan_of(List.filled_by(flights, at => room(60 * at, 0, 42, 140, kind: staircase(14, :south))))
}

test "all 210 steps of a stairwell are in the printed cut list" {
  expect print(stairwell(15)).texts(css(".swatch")).size == 210
}

// Each room is one piece, which takes 20' 6" of the roll.
fn house(rooms: Int) -> Plan {
  plan_of(List.filled_by(rooms, at => room(at % 10 * 144, at / 10 * 246, 138, 240)))
}

test "the names on 287 feet of roll are large enough to read on paper" {
  names = print(house(14)).bounding_boxes(css(".cut text"))
  expect names.map(name => name.height).filter(height => height < 8.0) == []
}

// The names on the roll diagram that are whole, on the paper, and large enough to read.
fn readable_names(tab: BrowserTab) -> Set<Text> {
  paper = tab.bounding_box(css(".roll"))
  drawings = tab.bounding_boxes(css(".roll svg")).filter(drawing => holds(paper, drawing))
  names = tab.texts(css(".cut text"))
  var readable = Set<Text>()
  for index, box in tab.bounding_boxes(css(".cut text")) {
    if box.height >= 8.0 and drawings.any(drawing => holds(drawing, box)) {
      readable.add(names[index])
    }
  }

  readable
}

test "however large the job, each piece is printed in the list, and can be read on the roll" {
  set_time_limit(5m)
  var plan = each(house(1), house(5), house(100), stairwell(2), stairwell(45))
  plan.set_roll_width(each(72, 180))
  names = Estimate.of(plan).labels.map(label => label.name)
  tab = print(plan)
  expect tab.texts(css(".swatch")) == names
  readable = readable_names(tab)
  expect names.filter(name => not readable.has(name)) == []
}

test "a printout has the drawings and every cut, but no tools" {
  tab = open_tab("/")
  expect tab.is_visible(css(".tools"))
  tab.set_printing(true)
  expect tab.is_visible(css("#floor")) and tab.is_visible(css("#roll"))
  expect tab.texts(css(".swatch")).size == 21 and not tab.is_visible(css(".tools"))
}
