// Checks the pieces, the seams and the cut list against README.md's rules, worked out a square inch
// at a time. Nothing here knows about patches, spans or splitting.
import ./cutting { Piece, cut_up }
import ./estimate { Estimate }
import ./examples
import ./expanses { expanses }
import ./geometry { Axis, Direction, Line, Point, Rect }
import ./groups { groups_of }
import ./parts { Area, Pin }
import ./patches { Region }
import ./pattern { Pattern }
import ./plan { Plan }
import ./sketches { patterned, rough_plan, squares_of, straight, with_any_pattern, with_any_piles }

// An inch of line, which lies between two squares.
data Stitch { axis: Axis, along: Int, at: Int }

fn Stitch.before(self) -> Point { Point.on(@axis, @along, @at - 1) }
fn Stitch.after(self) -> Point { Point.on(@axis, @along, @at) }

fn stitches_of(line: Line) -> List<Stitch> {
  List.filled_by(line.span.length(), inch => Stitch {
    axis: line.axis,
    along: line.span.from + inch,
    at: line.at,
  })
}

fn stitches_round(square: Point) -> List<Stitch> {
  Axis.all.flat_map(axis => {
    (along, at) = (square.along(axis), square.across(axis))
    [Stitch { axis, along, at }, Stitch { axis, along, at: at + 1 }]
  })
}

fn floor_of(plan: Plan) -> List<Point> { plan.areas.flat_map(area => squares_of(area.rect)) }

fn next_to(square: Point, side: Direction) -> Point {
  square.plus(Point.on(side.axis, if side is :east | :south { 1 } else { -1 }, 0))
}

// Which of a flight's treads the square is on, if any.
fn tread_at(area: Area, square: Point) -> Int? {
  flight = try area.flight()
  if not area.rect.has(square) { return none }
  run = area.rect.along(flight.down.axis)
  ((square.along(flight.down.axis) - run.from + 1) * flight.steps - 1) / run.length()
}

fn tucks_in(plan: Plan) -> Set<Stitch> {
  Set.of(plan.areas.flat_map(area => {
    squares_of(area.rect)
      .flat_map(stitches_round)
      .filter(stitch => tread_at(area, stitch.before()) != tread_at(area, stitch.after()))
  }))
}

// Walks each way from the pin, until the floor ends on one side or a cut comes in from the side.
fn walk(plan: Plan, pin: Pin, cuts: Set<Stitch>) -> List<Stitch> {
  (axis, at) = (pin.axis, pin.at.across(pin.axis))
  var run = List<Stitch>()
  for way in [-1, 1] {
    var stitch = Stitch { axis, along: pin.at.along(axis), at }
    while plan.has_floor(stitch.before()) and plan.has_floor(stitch.after()) {
      run.push(stitch)
      corner = if way < 0 { stitch.along } else { stitch.along + 1 }
      sides = [at - 1, at].map(along => Stitch { axis: axis.other(), along, at: corner })
      if sides.any(side => cuts.has(side)) { break }
      stitch.along += way
    }
  }

  run
}

fn lies_in_a_doorway(plan: Plan, run: [Stitch]) -> Bool {
  plan.areas.any(area => {
    area.kind == :doorway and run.all(it => area.rect.has(it.before()) or area.rect.has(it.after()))
  })
}

// Where the carpet is cut on purpose: round the steps, then in doorways, and then at other seams.
fn cuts_in(plan: Plan) -> Set<Stitch> {
  tucks = tucks_in(plan)
  var cuts = tucks, later = List<Pin>()
  for pin in plan.pins {
    run = walk(plan, pin, tucks)
    if not lies_in_a_doorway(plan, run) {
      later.push(pin)
      continue
    }

    for stitch in run { cuts.add(stitch) }
  }

  for pin in later {
    for stitch in walk(plan, pin, cuts) { cuts.add(stitch) }
  }

  cuts
}

// The region that each square is in.
fn owners_in(regions: [Region]) -> Map<Point, Size> {
  var owners = Map<Point, Size>()
  for index, region in regions {
    for square in region.patches.flat_map(patch => squares_of(patch.rect)) {
      owners[square] = index
    }
  }

  owners
}

// How many separate parts there are, if a part never crosses a cut or changes its owner.
fn count_parts(owners: Map<Point, Size>, cuts: Set<Stitch>) -> Int {
  var seen = Set<Point>(), count = 0
  for start, owner in owners {
    if seen.has(start) { continue }
    count += 1
    seen.add(start)
    var waiting: List<Point> = [start]
    while waiting.pop() is some(square) {
      for stitch in stitches_round(square) {
        other = if stitch.before() == square { stitch.after() } else { stitch.before() }
        if cuts.has(stitch) or seen.has(other) or owners.get(other) != owner { continue }
        seen.add(other)
        waiting.push(other)
      }
    }
  }

  count
}

fn turned_plan(seed: u32) -> Plan {
  with_any_piles(with_any_pattern(rough_plan(seed), seed), seed)
}

fn regions_of(estimate: Estimate) -> List<Region> {
  estimate.cutting.pieces.map(piece => piece.region)
}

test "the floor falls into the expanses that its seams and steps leave, and no more" (seed: u32) {
  set_time_limit(120s)
  plan = rough_plan(seed)
  (regions, cuts) = (expanses(plan), cuts_in(plan))
  expect count_parts(owners_in(regions), cuts) == regions.size
  expect count_parts(Map.of(floor_of(plan), square => (square, Size(0))), cuts) == regions.size
}

test "each piece is in one part, and a seam is shown just where two pieces meet" (seed: u32) {
  set_time_limit(120s)
  plan = each(rough_plan(seed), with_any_pattern(rough_plan(seed), seed), turned_plan(seed))
  estimate = Estimate.of(plan)
  (owners, tucks, cuts) = (owners_in(regions_of(estimate)), tucks_in(plan), cuts_in(plan))
  expect count_parts(owners, cuts) == estimate.cutting.pieces.size

  meetings = Set.of(floor_of(plan).flat_map(stitches_round).filter(stitch => {
    (one, other) = (owners.get(stitch.before()), owners.get(stitch.after()))
    one is not none and other is not none and one != other and not tucks.has(stitch)
  }))

  shown = estimate.seams.flat_map(seam => stitches_of(seam.line))
  expect Set.of(shown) == meetings and estimate.seam_length() == meetings.size
  for seam in estimate.seams {
    stitches = stitches_of(seam.line)
    expect stitches.all(stitch => cuts.has(stitch) == (seam.pin is not none))
    expect Set.of(seam.before) == Set.of(stitches.map(stitch => owners[stitch.before()]))
    expect Set.of(seam.after) == Set.of(stitches.map(stitch => owners[stitch.after()]))
  }
}

// A square at the nose of a tread has a riser below it, and one at the top has a riser above it.
fn carpet_at(plan: Plan, square: Point) -> Rect {
  var carpet = Rect.between(square, square.plus(Point { x: 1, y: 1 }))
  for area in plan.areas {
    flight = area.flight() else continue
    tread = tread_at(area, square) else continue
    if tread_at(area, next_to(square, flight.down)) != tread {
      carpet = carpet.stretched(flight.down, flight.riser)
    }

    if not area.rect.has(next_to(square, flight.down.opposite())) {
      carpet = carpet.stretched(flight.down.opposite(), flight.riser)
    }
  }

  carpet.grown(plan.trim)
}

test "each cut is just large enough for its floor, risers and trim, and the order ends with the last" (
  seed: u32,
) {
  set_time_limit(120s)
  plan = each(rough_plan(seed), with_any_pattern(rough_plan(seed), seed), turned_plan(seed))
  estimate = Estimate.of(plan)
  var end = 0
  for index, piece in estimate.cutting.pieces {
    squares = piece.region.patches.flat_map(patch => squares_of(patch.rect))
    needed = squares.map(square => piece.on_roll(carpet_at(plan, square)))
    cut = estimate.cut(index)
    expect needed.map(rect => rect.left).min() == cut.left
    expect needed.map(rect => rect.top).min() == cut.top
    expect needed.map(rect => rect.right).max() == cut.right
    expect needed.map(rect => rect.bottom).max() == cut.bottom
    end = max(end, cut.right)
  }

  expect (estimate.length(), estimate.floor_area()) == (end, floor_of(plan).size)
}

test "a piece is a leftover just when larger ones, other than steps, take all of its length" (
  seed: u32,
) {
  set_time_limit(120s)
  plan = rough_plan(seed)
  estimate = Estimate.of(plan)
  cuts = estimate.cutting.roll.shapes.map(shape => shape.bounds)
  for index, cut in cuts {
    hosts = List.filled_by(cuts.size, other => other).filter(other => {
      corner = estimate.cutting.pieces[other].region.patches[0].rect
      cuts[other].area() > cut.area()
        and not plan.areas.any(area => area.flight() is not none and area.rect.holds(corner))
    })

    inches = List.filled_by(cut.width(), inch => cut.left + inch)
    host = estimate.leftover_of(index)
    expect (host is not none)
      == inches.all(x => hosts.any(it => cuts[it].left <= x < cuts[it].right))
    if host is some(found) { expect hosts.has(found) }
  }
}

// Walks from one place on the roll to the other, a repeat at a time.
fn look_alike(pattern: Pattern, a: Point, b: Point) -> Bool {
  var (at, goal) = if a.y <= b.y { (a, b) } else { (b, a) }
  while pattern.across > 0 and at.y < goal.y {
    at.y += pattern.across
    if pattern.is_half_drop { at.x += pattern.along / 2 }
  }

  (pattern.across == 0 or at.y == goal.y)
    and (pattern.along == 0 or (goal.x - at.x) % pattern.along == 0)
}

// Where on the roll the piece has this square, which may be in its trim.
fn cut_from(piece: Piece, square: Point) -> Point {
  cut = piece.on_roll(Rect.between(square, square.plus(Point { x: 1, y: 1 })))
  Point { x: cut.left, y: cut.top }
}

// The way on the floor that a step along the roll goes, once the piece is laid.
fn laid_pile(piece: Piece, square: Point) -> Direction? {
  Direction.all.first_where(way => {
    cut_from(piece, next_to(square, way)) == next_to(cut_from(piece, square), :east)
  })
}

test "each square lies with its area's pile, and the pile never changes at a seam" (seed: u32) {
  set_time_limit(120s)
  plan = turned_plan(seed)
  pieces = cut_up(plan).pieces
  (owners, tucks) = (owners_in(pieces.map(piece => piece.region)), tucks_in(plan))
  for area in plan.areas {
    for square in squares_of(area.rect) {
      piece = pieces[owners[square]]
      expect laid_pile(piece, square) == piece.pile
      expect area.kind == :doorway or piece.pile == (area.pile else plan.pile)
      for stitch in stitches_round(square) {
        other = owners.get(stitch.before()) else continue
        expect tucks.has(stitch) or pieces[other].pile == piece.pile
      }
    }
  }
}

// The drawn seams that needn't match. Each is walked as it lies among the cuts before it.
fn excused_in(plan: Plan) -> Set<Stitch> {
  if plan.matches_under_doors { return Set() }
  tucks = tucks_in(plan)
  var runs =
    plan.pins.map(pin => walk(plan, pin, tucks)).filter(run => lies_in_a_doorway(plan, run))
  for pin in plan.pins.filter(pin => not lies_in_a_doorway(plan, walk(plan, pin, tucks))) {
    runs.push(walk(plan, pin, Set.of(tucks.keys() + runs.flat_map(run => run))))
  }

  longer = Set.of(runs.filter(run => not lies_in_a_doorway(plan, run)).flat_map(run => run))
  Set.of(runs.flat_map(run => run).filter(stitch => not longer.has(stitch)))
}

fn check_matches(plan: Plan) {
  pieces = cut_up(plan).pieces
  owners = owners_in(pieces.map(piece => piece.region))
  (tucks, excused) = (tucks_in(plan), excused_in(plan))
  for square, owner in owners {
    for axis in Axis.all {
      stitch = Stitch { axis, along: square.along(axis), at: square.across(axis) }
      other = owners.get(stitch.before()) else continue
      if other == owner or tucks.has(stitch) or excused.has(stitch) { continue }
      expect look_alike(
        plan.pattern,
        cut_from(pieces[owner], square),
        cut_from(pieces[other], square),
      )
    }
  }

  for area in plan.areas {
    down = area.flight()?.down else continue
    var first_nose = Map<Int, Point>()
    for square in squares_of(area.rect) {
      if tread_at(area, next_to(square, down)) == tread_at(area, square) { continue }
      place = cut_from(pieces[owners[square]], square)
      expect look_alike(
        plan.pattern,
        first_nose.get_or_insert(square.across(down.axis), place),
        place,
      )
    }
  }
}

test "the pattern carries on across each seam that has to match, and from nose to nose" (
  seed: u32,
) {
  set_time_limit(120s)
  check_matches(each(with_any_pattern(rough_plan(seed), seed), turned_plan(seed)))
}

test "the example's pattern carries on across its seams and from nose to nose, with each pile" {
  set_time_limit(120s)
  var plan = patterned(examples.upstairs(), pattern: straight(18, 18))
  plan.set_pile(each(Direction.all))
  check_matches(plan)
}

test "a group is all the floor that seams and flights tie together, and no more" (seed: u32) {
  set_time_limit(120s)
  plan = with_any_pattern(rough_plan(seed), seed)
  if plan.pattern.is_plain() { return }
  regions = regions_of(Estimate.of(plan))
  groups = groups_of(plan, regions)
  rims = tucks_in(plan).keys().filter(it => plan.area_at(it.before()) != plan.area_at(it.after()))
  breaks = Set.of(rims + excused_in(plan).keys())
  expect count_parts(Map.of(floor_of(plan), square => (square, Size(0))), breaks)
    == Set.of(groups).size
}
