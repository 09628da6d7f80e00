import ./expanses { expanses }
import ./geometry { Point, Span }
import ./patches { covers }
import ./pieces { divide }
import ./sketches { Sketch, line, pin, plan_of, room, rough_plan, staircase }

fn seams_of(plan: Plan) -> List<Seam> { find_seams(plan, divide(plan)) }

test "a seam knows its pieces, and whether it was pinned" {
  plan = plan_of([room(0, 0, 170, 200)], pins: [pin(:horizontal, 9, 80)])
  expect seams_of(plan) == [
    Seam { line: line(:vertical, 138, 0, 200), pin: none, before: [0, 2], after: [1, 3] },
    Seam { line: line(:horizontal, 80, 0, 170), pin: 0, before: [0, 1], after: [2, 3] },
  ]
}

test "steps have no seams between them" {
  expect seams_of(plan_of([room(0, 0, 36, 40), room(0, 40, 36, 20, kind: staircase(2, :south))]))
    .is_empty()
}

test "away from stairs, there's one seam wherever the piece changes, and nowhere else" (
  sketch: Sketch,
  row: u8,
) {
  plan = sketch.plan()
  pieces = divide(plan)
  seams = find_seams(plan, pieces)
  for axis in Axis.all {
    for at in 0..520 {
      (a, b) = (Point.on(axis, row, at - 1), Point.on(axis, row, at))
      (one, other) =
        (pieces.find_where(it => covers(it, a)), pieces.find_where(it => covers(it, b)))
      is_on_stairs =
        plan.areas.any(area => area.flight() is not none and (area.rect.has(a) or area.rect.has(b)))
      if is_on_stairs { continue }
      found = seams.count(
        seam => seam.line.axis == axis and seam.line.at == at and seam.line.span.has(row)
      )
      expect found == Int(one is not none and other is not none and one != other)
    }
  }
}

// The line follows the middle of a wall or a slot that's thinner than twice the trim, and
// has this expanse on both sides. Another piece can fill a slot, if it's a third one.
fn follows_a_thin_wall(plan: Plan, pieces: [Region], expanse: Region, line: Line) -> Bool {
  Span { from, to } = expanse.bounds().along(line.axis)
  for thickness in 1..2 * plan.trim {
    start = line.at - thickness / 2
    for along in from..to {
      (near, inside, far) = (
        Point.on(line.axis, along, start - 1),
        Point.on(line.axis, along, start),
        Point.on(line.axis, along, start + thickness),
      )
      if not covers(expanse, near) or not covers(expanse, far) { continue }
      filling = pieces.first_where(piece => covers(piece, inside)) else return true
      if not covers(filling, near) and not covers(filling, far) { return true }
    }
  }

  false
}

// A dashed seam can run on from one expanse into the next, so it's judged in each.
fn check_seams(plan: Plan) {
  (pinned, pieces, wholes) = (runs.pinned_runs(plan), divide(plan), expanses(plan))
  for seam in find_seams(plan, pieces) {
    if seam.pin is some(index) {
      expect pinned[index].rect().holds(seam.line.rect())
    } else if seam.line.axis != plan.pile.axis {
      beside =
        seam.line.rect().stretched(if seam.line.axis == :vertical { :east } else { :south }, 1)
      for expanse in wholes.filter(it => it.patches.any(patch => patch.rect.overlaps(beside))) {
        expect follows_a_thin_wall(plan, pieces, expanse, seam.line)
      }
    }
  }
}

test "a pinned seam keeps to its run, and one that the roll forces runs with the pile" (
  sketch: Sketch,
  seed: u32,
) {
  set_time_limit(120s)
  check_seams(rough_plan(seed))
  var plan = sketch.plan()
  check_seams(plan)

  // A sketch has long rooms, but no thin wall of its own.
  for area in [room(600, 0, 60, 60), room(612, 60, 48, 2), room(600, 62, 60, 60)] {
    plan.add_area(area) catch :plan_full { return }
  }

  check_seams(plan)
}

test "a thin wall's seam runs across the pile, but the roll's seam in another room doesn't" {
  plan = plan_of([
    room(0, 0, 120, 120), room(0, 125, 120, 115), room(12, 120, 108, 5), room(200, 0, 180, 120),
  ])
  check_seams(plan)
  expect seams_of(plan).map(seam => (seam.line, seam.pin))
    == [(line(:horizontal, 122, 12, 120), none), (line(:vertical, 338, 0, 120), none)]
}
