// A job as it's drawn and saved. The pieces, the roll and the order are all derived from this.
import json { Json }
import ./geometry { Axis, Direction, Line, Point, Rect }
import ./parts { Area, Pin, Refusal, Walkway }
import ./pattern { Pattern, max_repeat }
import ./piles {
  check_piles, clash_in, floor_joined_to, own_piles, removal_makes_no_clash, turning_makes_no_clash,
}
import ./runs
import ./units { Units }

// Within these limits, a roll always has room for some floor beside a riser and the trim.
pub const min_roll_width = 72
pub const max_roll_width = 600
pub const max_trim = 20

// The limit for each of areas, seams and walkways.
pub const max_parts = 100

pub type RollWidth = Int where min_roll_width <= it <= max_roll_width
pub type Trim = Int where 0 <= it <= max_trim

// Something in a plan, by its position in its list.
pub type Part = area(Size) | pin(Size) | walkway(Size)

pub type Plan {
  pub readonly units: Units,
  pub readonly roll_width: RollWidth,
  // The allowance on every edge of every piece.
  pub readonly trim: Trim,
  // This is for the areas that have no pile of their own.
  pub readonly pile: Direction,
  pub readonly pattern: Pattern = Pattern {},
  pub matches_under_doors: Bool = true,
  pub readonly areas: List<Area>,
  pub readonly pins: List<Pin>,
  pub readonly walkways: List<Walkway>,
}
  claim @areas.size <= max_parts and @pins.size <= max_parts and @walkways.size <= max_parts
  // allow(slow-guard): The claim above keeps the list short.
  claim every i, a in @areas {
    every j, b in @areas { i == j or not a.rect.overlaps(b.rect) }
  }
  claim @pattern.along <= max_repeat(@units) and @pattern.across <= max_repeat(@units)
  // Wherever in the pattern a piece has to start, the roll has room for some of its floor.
  claim @pattern.across + 2 * @trim <= @roll_width
  claim every area in @areas { @pattern.across + 2 * @trim + area.riser() <= @roll_width }
  // Floor that's joined runs one way.
  claim clash_in(@areas, @pile) is none

pub Plan is Json

pub fn Plan.new(units: Units) -> Plan {
  usual = units.usual()
  Plan {
    units,
    roll_width: usual.roll,
    trim: usual.trim,
    pile: :south,
    areas: [],
    pins: [],
    walkways: [],
  }
}

pub fn Plan.has_floor(self, point: Point) -> Bool { @areas.any(area => area.rect.has(point)) }
pub fn Plan.area_at(self, point: Point) -> Size? { @areas.find_where(area => area.rect.has(point)) }

// Off the floor, it's the plan's.
pub fn Plan.pile_at(self, point: Point) -> Direction {
  index = @area_at(point) else return @pile
  own_piles(@areas)[index] else @pile
}

// A seam needs floor on both of its sides.
pub fn Plan.has_room_for(self, axis: Axis, at: Point) -> Bool {
  @has_floor(at) and @has_floor(at.minus(Point.on(axis, 0, 1)))
}

pub fn Plan.set_pile(edit self, pile: Direction) {
  claim succeeds == (clash_in(old @areas, pile) is none)
  claim identical(self, if fails { old self } else { Plan { ..old self, pile } })

  check_piles(@areas, pile)
  @pile = pile
}

// The choice goes to every room and closet that's joined to the area, so it's never refused.
pub fn Plan.set_area_pile(edit self, index: Size, pile: Direction?) {
  require index < @areas.size and @areas[index].kind != :doorway
  claim identical(self, Plan { ..old self, areas: @areas }) and @areas.size == old @areas.size
  claim every at, area in old @areas {
    is_given = area.kind != :doorway and floor_joined_to(old @areas, index)[at]
    @areas[at] == if is_given { Area { ..area, pile } } else { area }
  }

  is_joined = floor_joined_to(@areas, index)
  turned = List.filled_by(@areas.size, at => {
    area = @areas[at]
    if is_joined[at] and area.kind != :doorway { Area { ..area, pile } } else { area }
  })

  proof turning_makes_no_clash(@areas, turned, @pile, is_joined, pile)
  @areas = turned
}

pub fn Plan.set_roll_width(edit self, roll_width: RollWidth) {
  claim identical(self, if fails { old self } else { Plan { ..old self, roll_width } })

  check_width(roll_width, @pattern, @trim, @areas)
  @roll_width = roll_width
}

pub fn Plan.set_trim(edit self, trim: Trim) {
  claim identical(self, if fails { old self } else { Plan { ..old self, trim } })

  check_width(@roll_width, @pattern, trim, @areas)
  @trim = trim
}

pub fn Plan.set_pattern(edit self, pattern: Pattern) {
  claim identical(self, if fails { old self } else { Plan { ..old self, pattern } })

  if max(pattern.along, pattern.across) > max_repeat(@units) { fail Refusal.repeat_out_of_range }
  check_width(@roll_width, pattern, @trim, @areas)
  @pattern = pattern
}

pub fn check_width(roll_width: RollWidth, pattern: Pattern, trim: Trim, areas: [Area]) {
  spec spare = roll_width - pattern.across - 2 * trim
  claim succeeds == (spare >= 0 and every area in areas { area.riser() <= spare })

  least_width = pattern.across + 2 * trim + (areas.map(area => area.riser()).max() else 0)
  if roll_width < least_width { fail Refusal.roll_too_narrow(least_width) }
}

pub fn Plan.add_area(edit self, area: Area) {
  spec is_clear = every other in old @areas { not other.rect.overlaps(area.rect) }
  spec fits_roll = old @pattern.across + 2 * old @trim + area.riser() <= old @roll_width
  spec has_room = is_clear and fits_roll and old @areas.size < max_parts
  claim succeeds == (has_room and clash_in(old @areas + [area], old @pile) is none)
  claim if fails { identical(self, old self) } else { @areas == old @areas + [area] }

  if @areas.size >= max_parts { fail Refusal.plan_full }
  if @areas.first_where(other => other.rect.overlaps(area.rect)) is some(other) {
    fail Refusal.overlap(other.name)
  }

  check_width(@roll_width, @pattern, @trim, [area])
  check_piles(@areas + [area], @pile)
  @areas.push(area)
}

pub fn Plan.replace_area(edit self, index: Size, area: Area) {
  require index < @areas.size
  claim if fails {
    identical(self, old self)
  } else {
    @areas == (old @areas).with_item_at(index, area)
  }

  claim if succeeds { @pins.size >= seams_with_floor(old self, self) }

  // A seam that outlives a resize still lies along some of its old length.
  claim if succeeds and not is_move(old @areas[index].rect, area.rect) {
    every run in runs.pinned_runs(self) {
      any earlier in runs.pinned_runs(old self) { run.overlaps(earlier) }
    }
  }

  for at, other in @areas {
    if at != index and other.rect.overlaps(area.rect) { fail Refusal.overlap(other.name) }
  }

  check_width(@roll_width, @pattern, @trim, [area])
  var areas = copy @areas
  areas[index] = area
  check_piles(areas, @pile)
  before = copy self
  @areas = areas
  @pins = @pins_kept_from(before, before.areas[index].rect, area.rect)
}

spec fn is_move(was: Rect, now: Rect?) -> Bool {
  now is some(rect) and rect.width() == was.width() and rect.height() == was.height()
}

fn lies_on(pin: Pin, run: Line) -> Bool {
  pin.axis == run.axis
    and pin.at.across(run.axis) == run.at
    and run.span.has(pin.at.along(run.axis))
}

// How many of the seams that were drawn lie where the edited plan has some floor on both sides.
spec fn seams_with_floor(before: Plan, edited: Plan) -> Int {
  runs.pinned_runs(before).count(run => runs.has_some_floor(edited, run))
}

// The seams that outlast an edit of one area, which was at `was`, and is at `now` or has gone.
fn Plan.pins_kept_from(self, before: Plan, was: Rect, now: Rect?) -> List<Pin> {
  claim seams_with_floor(before, self) <= result.size <= before.pins.size
  claim every pin in result { @has_room_for(pin.axis, pin.at) }
  claim is_move(was, now) or every pin in result {
    any run in runs.pinned_runs(before) { lies_on(pin, run) }
  }

  var kept = List<Pin>()
  lines = runs.pinned_runs(before)
  for index, run in lines {
    invariant lines[..index].count(done => runs.has_some_floor(self, done)) <= kept.size <= index

    if @kept_pin(before.pins[index], run, was, now) is some(pin) { kept.push(pin) }
  }

  kept
}

fn Plan.kept_pin(self, pin: Pin, run: Line, was: Rect, now: Rect?) -> Pin? {
  // A seam only goes if none of its length has floor on both sides.
  claim if result is some(kept) {
    @has_room_for(kept.axis, kept.at)
  } else {
    not runs.has_some_floor(self, run)
  }

  // Only a move can take it anywhere new.
  claim if result is some(kept) { is_move(was, now) or lies_on(kept, run) }

  var followed = pin, stretches = runs.floored_stretches(self, run)
  if was.has(pin.at) and now is some(rect) {
    // A seam moves with its area, but any of it that's in other areas is left behind.
    shift = Point { x: rect.left - was.left, y: rect.top - was.top }
    if was.moved(shift) == rect {
      followed.at = pin.at.plus(shift)
      inside = Line { ..run, span: run.span.shared_with(was.along(run.axis)) }
      stretches += runs.floored_stretches(self, inside.moved(shift))
    }
  }

  // A file's seam may have had no floor, and so no length to keep.
  if lies_on(pin, run) and @has_room_for(followed.axis, followed.at) { return followed }
  longest = try stretches.min_by(it => (-it.span.length(), it.span.from, it.at))
  Pin { axis: longest.axis, at: longest.middle() }
}

pub fn Plan.add_pin(edit self, pin: Pin) {
  if @pins.size >= max_parts { fail Refusal.plan_full }
  if not @has_room_for(pin.axis, pin.at) { fail Refusal.no_floor }
  @pins.push(pin)
}

pub fn Plan.replace_pin(edit self, index: Size, pin: Pin) {
  if not @has_room_for(pin.axis, pin.at) { fail Refusal.no_floor }
  @pins[index] = pin
}

pub fn Plan.add_walkway(edit self, walkway: Walkway) {
  if @walkways.size >= max_parts { fail Refusal.plan_full }
  @walkways.push(walkway)
}

pub fn Plan.replace_walkway(edit self, index: Size, walkway: Walkway) { @walkways[index] = walkway }

pub fn Plan.remove(edit self, part: Part) {
  claim if part is :area(_) { @pins.size >= seams_with_floor(old self, self) }

  match part {
    :area(index) => {
      before = copy self
      @areas.remove(index)
      proof removal_makes_no_clash(before.areas, @pile, index)
      @pins = @pins_kept_from(before, before.areas[index].rect, none)
    }
    :pin(index) => @pins.remove(index)
    :walkway(index) => @walkways.remove(index)
  }
}
