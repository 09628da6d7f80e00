import ../rules/sketches { plan_of, room }

test "the shelf has the last ten plans, once each, with the latest first" {
  var shelf = Shelf {}
  for left in [1, 2, 3, 4, 5, 6, 7, 8, 9, 10, 1, 5, 11] {
    shelf.put(plan_of([room(left, 0, 50, 50)]))
  }

  expect shelf.plans.map(plan => plan.areas[0].rect.left) == [11, 5, 1, 10, 9, 8, 7, 6, 4, 3]
}

test "an example is only kept once it's been changed" {
  var changed = examples.upstairs()
  changed.set_trim(4)
  expect is_worth_keeping(changed)
  expect not [Plan(:metric), examples.upstairs(), examples.apartment()].any(is_worth_keeping)
}
