import ./geometry { Direction }
import ./parts { Area }
import ./pieces { divide }
import ./plan { Plan }
import ./seams { find_seams }
import ./sketches { line, pin, plan_of, rough_plan, room }

fn seam_lines(plan: Plan) -> List<Line> { find_seams(plan, divide(plan)).map(seam => seam.line) }

fn two_rooms(wall: Int) -> List<Area> {
  [room(0, 0, 60, 100), room(60, 0, wall, 30, kind: :doorway), room(60 + wall, 0, 40, 100)]
}

test "a wall that's thinner than twice the trim divides a piece, however the pile runs" (
  pile: Direction,
) {
  seams = [4, 5, 6].map(wall => {
    var plan = plan_of(two_rooms(wall))
    plan.set_pile(pile)
    seam_lines(plan)
  })

  expect seams == [[line(:vertical, 62, 0, 30)], [line(:vertical, 62, 0, 30)], []]
}

test "a thin wall forces no seam if a drawn one already parts its two sides" {
  expect seam_lines(plan_of(two_rooms(4), pins: [pin(:vertical, 60, 9)]))
    == [line(:vertical, 60, 0, 30)]
}

test "a wall that's a doorway from end to end is no gap" {
  areas = [room(0, 0, 60, 100), room(60, 0, 4, 30), room(60, 30, 4, 70), room(64, 0, 40, 100)]
  expect seam_lines(plan_of(areas)).is_empty()
}

test "a thin wall's seam doesn't carry on through a room that's in line with the wall" {
  beyond = [room(0, 100, 30, 10, kind: :doorway), room(0, 110, 104, 50)]
  expect seam_lines(plan_of(two_rooms(4) + beyond)) == [line(:vertical, 62, 0, 30)]
}

test "a wall with a way round each end gets a seam at each" {
  expect seam_lines(plan_of(two_rooms(4) + [room(60, 80, 4, 20, kind: :doorway)]))
    == [line(:vertical, 62, 0, 30), line(:vertical, 62, 80, 100)]
}

test "a narrow piece inside another counts as a wall does" {
  areas = [room(0, 0, 100, 30), room(0, 30, 48, 9), room(48, 30, 4, 9), room(52, 30, 48, 9)]
  pins = [pin(:vertical, 48, 35), pin(:vertical, 52, 35)]
  expect divide(plan_of(areas, pins: pins)).size == 3
}

test "no edge's trim is carpet that the same piece needs elsewhere" (seed: u32) {
  plan = rough_plan(seed)
  for piece in divide(plan) {
    outline = piece.bounds()
    for axis in Axis.all {
      for at in outline.across(axis).from..outline.across(axis).to {
        var last_covered: Int? = none
        for along in outline.along(axis).from..outline.along(axis).to {
          if not covers(piece, Point.on(axis, along, at)) { continue }
          bare = along - (last_covered else along - 1) - 1
          expect bare == 0 or bare >= 2 * plan.trim
          last_covered = along
        }
      }
    }
  }
}
