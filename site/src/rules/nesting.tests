import random
import ./cutting { cut_up }
import ./ells { Ell, Small, first_gap_by_trying, patterns }
import ./roll { Roll }
import ./sketches { rect, rough_plan, straight }

fn nested(shapes: [Shape], width: Int) -> List<Rect> {
  shifts = nest(shapes, width)
  List.filled_by(shapes.size, index => shapes[index].bounds.moved(shifts[index]))
}

test "a small piece goes beside a large one" {
  shapes = [Shape([rect(7, 7, 60, 40)]), Shape([rect(-9, -9, 200, 104)])]
  expect nested(shapes, 144) == [rect(0, 104, 60, 40), rect(0, 0, 200, 104)]
  expect nested(shapes, 143) == [rect(200, 0, 60, 40), rect(0, 0, 200, 104)]
}

test "a small piece goes in the notch of an L" {
  ell = Shape([rect(0, 0, 200, 80), rect(0, 0, 90, 144)])
  expect nested([ell, Shape([rect(0, 0, 110, 64)])], 144)[1] == rect(90, 80, 110, 64)
}

test "a piece isn't turned, even though it would then fit the leftover" {
  shapes = [Shape([rect(0, 0, 200, 104)]), Shape([rect(0, 0, 40, 60)])]
  expect nested(shapes, 144)[1] == rect(200, 0, 40, 60)
}

test "the roll accepts every proposal" (ells: List<Ell>) {
  shapes = ells[..min(ells.size, 30)].map(ell => ell.shape())
  var roll = Roll(9)
  for index, shift in nest(shapes, 9) { expect roll.lay(shapes[index], shift) == shift }
}

test "simplifying the shapes changes nothing in a layout" (seed: u32) {
  roll = cut_up(rough_plan(seed)).roll
  tries = tries_for(roll.shapes)
  expect search(roll.shapes.map(simplified), roll.width, Ties {}, tries)
    == search(roll.shapes, roll.width, Ties {}, tries)
}

test "the roll accepts every proposal for shapes that have to match, from either end" (
  ells: List<Ell>,
  group_size: Small,
) {
  shapes = ells[..min(ells.size, 30)].map(ell => ell.shape())
  groups = List.filled_by(shapes.size, index => Size(index - index % group_size))
  ties = Ties.of(each(patterns), groups)
  lengths = [shapes, shapes.map(shape => shape.turned_east(:west))].map(job => {
    var roll = Roll(11)
    shifts = nest(job, 11, ties: ties)
    for index, shift in shifts {
      expect roll.lay(job[index], shift, pattern: ties.pattern, like: shifts[groups[index]])
        == shift
    }

    roll.length
  })

  expect lengths[0] == lengths[1]
}

fn length_of(shapes: [Shape], width: Int, ties: Ties = Ties {}) -> Int {
  shifts = nest(shapes, width, ties: ties)
  List.filled_by(shapes.size, index => shapes[index].bounds.right + shifts[index].x).max() else 0
}

// No two of the large pieces fit abreast, and beside each is room for a row of the small ones.
test "small pieces that fit in the leftovers add nothing, in a job of any size or order" (
  seed: u32,
  are_matched: Bool,
) {
  set_time_limit(120s)
  var dice = random.new(seed)
  longest = [3, 20, 200][dice.below(3)]
  rows = List.filled_by(1 + dice.below(600 / longest), _ => 1 + dice.below(longest))
  small = Shape([rect(0, 0, 20, 40)])
  var shapes = rows.map(count => Shape([rect(0, 0, 20 * count, 90 + dice.below(15))]))
  shapes += List.filled(rows.sum(), small)
  dice.shuffle(edit shapes)
  first = shapes.find(small) else panic("there's a small piece")
  groups: List<Size> =
    List.filled_by(shapes.size, at => if shapes[at] == small { first } else { Size(at) })
  ties = if are_matched { Ties.of(straight(20, 0), groups) } else { Ties {} }
  expect length_of(shapes, 144, ties: ties) == 20 * rows.sum()
}

fn mirrored(rects: [Rect], width: Int) -> List<Rect> {
  rects.map(own => Rect { ..own, top: width - own.bottom, bottom: width - own.top })
}

// Tries every order, with each shape in its first gap from either edge of the roll.
fn shortest_by_trying(shapes: [Shape], taken: [Rect], width: Int) -> Int {
  var lengths = List<Int>()
  for index, shape in shapes {
    flipped = (Shape(mirrored(shape.rects, width)), mirrored(taken, width))
    for (own, others, is_flipped) in [(shape, taken.list(), false), (flipped.0, flipped.1, true)] {
      laid = others + own.moved(first_gap_by_trying(own, others, width)).rects
      rest = shapes[..index] + shapes[index + 1..]
      lengths.push(
        shortest_by_trying(rest, if is_flipped { mirrored(laid, width) } else { laid }, width)
      )
    }
  }

  lengths.min() else (taken.map(own => own.right).max() else 0)
}

// The search needn't find these, so the jobs are always the same ones.
test "three pieces take no more than they would in any order, with each against either edge" {
  set_time_limit(120s)
  var dice = random.new(each(0..300))
  shapes = List.filled_by(3, _ => {
    (length, breadth) = (2 + dice.below(9), 2 + dice.below(9))
    leg = rect(dice.below(2) * (length + 6) - 6, dice.below(2) * (breadth - 2), 6, 2)
    Shape(
      if dice.below(3) == 0 {
        [rect(0, 0, length, breadth)]
      } else {
        [rect(0, 0, length, breadth), leg]
      }
    )
  })

  expect length_of(shapes, 12) <= shortest_by_trying(shapes, [], 12)
}

test "no job takes more than it would with the longest, the widest or the largest first" (
  ells: List<Ell>,
) {
  shapes = ells[..min(ells.size, 12)].map(ell => ell.shape())
  length = length_of(shapes, 9)
  for job in [shapes, shapes.map(shape => shape.turned_east(:west))] {
    for queue in [
      job.sorted_by(it => (-it.bounds.width(), -it.bounds.height())),
      job.sorted_by(it => (-it.bounds.height(), -it.bounds.width())),
      job.sorted_by(it => (-it.bounds.area(), -it.bounds.width())),
    ] {
      var taken = List<Rect>()
      for shape in queue {
        taken.extend(shape.moved(first_gap_by_trying(shape, taken, 9)).rects)
      }

      expect length <= (taken.map(own => own.right).max() else 0)
    }
  }
}
