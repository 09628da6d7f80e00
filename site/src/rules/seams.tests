import ./gaps { narrow_gap }
import ./geometry { Point }
import ./patches { covers }
import ./pieces { divide, sheets }
import ./sketches { Sketch, line, pin, plan_of, room, staircase }

fn seams_of(plan: Plan) -> List<Seam> { find_seams(plan, divide(plan)) }

test "a seam knows its pieces, and whether it was pinned" {
  plan = plan_of([room(0, 0, 170, 200)], pins: [pin(:horizontal, 9, 80)])
  expect seams_of(plan) == [
    Seam { line: line(:vertical, 138, 0, 200), pin: none, before: [0, 2], after: [1, 3] },
    Seam { line: line(:horizontal, 80, 0, 170), pin: 0, before: [0, 1], after: [2, 3] },
  ]
}

test "steps have no seams between them" {
  expect seams_of(plan_of([room(0, 0, 36, 40), room(0, 40, 36, 20, kind: staircase(2, :south))]))
    .is_empty()
}

test "away from stairs, there's one seam wherever the piece changes, and nowhere else" (
  sketch: Sketch,
  row: u8,
) {
  plan = sketch.plan()
  pieces = divide(plan)
  seams = find_seams(plan, pieces)
  for axis in Axis.all {
    for at in 0..520 {
      (a, b) = (Point.on(axis, row, at - 1), Point.on(axis, row, at))
      (one, other) =
        (pieces.find_where(it => covers(it, a)), pieces.find_where(it => covers(it, b)))
      is_on_stairs =
        plan.areas.any(area => area.flight() is not none and (area.rect.has(a) or area.rect.has(b)))
      if is_on_stairs { continue }
      found = seams.count(
        seam => seam.line.axis == axis and seam.line.at == at and seam.line.span.has(row)
      )
      expect found == Int(one is not none and other is not none and one != other)
    }
  }
}

test "a pinned seam keeps to its run, and one that the roll forces runs with the pile" (
  sketch: Sketch,
) {
  plan = sketch.plan()
  has_thin_wall = sheets(plan).any(sheet => narrow_gap(sheet, 2 * plan.trim) is not none)
  pinned = runs.pinned_runs(plan)
  for seam in seams_of(plan) {
    match seam.pin {
      some(index) => expect pinned[index].rect().holds(seam.line.rect())
      none => expect seam.line.axis == plan.pile.axis or has_thin_wall
    }
  }
}
