// Everything that the page reports about a plan.
import ./cutting { Cutting, cut_up }
import ./geometry { Line, Point, Rect, is_snug, merged }
import ./labels { Label, label_all }
import ./pattern { plain }
import ./plan { Plan }
import ./runs
import ./seams { Seam, Stitch, find_seams, is_seamed, pieces_meet_at }
import ./traffic

// A seam that's walked on. `area` is where its longest busy stretch is.
pub data Crossing { seam: Seam, stretches: List<Line>, area: Size, is_under_a_door: Bool }

// Only `Estimate.of` makes one, and no other file can change it, so its claims hold for whatever
// the page is showing. The labels and the roll's shapes are in the same order as the pieces.
pub type Estimate {
  pub readonly cutting: Cutting,
  pub readonly labels: List<Label>,
  pub readonly seams: List<Seam>,
  pub readonly crossings: List<Crossing>,
}
  claim @labels.size == @cutting.pieces.size and @cutting.roll.shapes.size == @cutting.pieces.size

pub fn Estimate.of(plan: Plan) -> Estimate {
  claim terminates

  // All that's claimed of `cut_up` holds for the pieces and the roll that the page shows.
  claim result.cutting == cut_up(plan)

  // A seam is shown wherever two pieces meet, apart from at a step, and nowhere else.
  claim every stitch: Stitch {
    is_seamed(result.seams, stitch) == pieces_meet_at(
      result.cutting.pieces.map(piece => piece.region),
      runs.tucks_in(plan),
      stitch,
    )
  }

  // Each seam that's in a walkway is listed once, with just the stretches that are in one.
  claim is_permutation(
    result.crossings.map(crossing => crossing.seam),
    result.seams.filter(seam => is_walked_on(plan, seam)),
  )
  claim every crossing in result.crossings {
    traffic.are_the_busy_stretches(plan, crossing.seam.line, crossing.stretches)
  }

  cutting = cut_up(plan)
  regions = cutting.pieces.map(piece => piece.region)
  seams = find_seams(plan, regions)
  Estimate {
    cutting,
    labels: label_all(plan, regions),
    seams,
    crossings: crossings_of(plan, seams),
  }
}

spec fn is_walked_on(plan: Plan, seam: Seam) -> Bool {
  opaque

  any along: Int { traffic.is_busy(plan, seam.line, along) }
}

fn crossings_of(plan: Plan, seams: [Seam]) -> List<Crossing> {
  claim is_permutation(
    result.map(crossing => crossing.seam),
    seams.filter(seam => is_walked_on(plan, seam)),
  )
  claim every crossing in result {
    traffic.are_the_busy_stretches(plan, crossing.seam.line, crossing.stretches)
  }

  var crossings = List<Crossing>()
  for done, seam in seams {
    invariant crossings.map(it => it.seam) == seams[..done].filter(it => is_walked_on(plan, it))

    if crossing_on(plan, seam) is some(crossing) { crossings.push(crossing) }
  }

  // A doorway's seam can seldom be helped, so those come last.
  crossings.sorted_by(it => (it.is_under_a_door, -it.length()))
}

fn crossing_on(plan: Plan, seam: Seam) -> Crossing? {
  claim (result is not none) == is_walked_on(plan, seam)
  claim if result is some(crossing) {
    crossing.seam == seam and traffic.are_the_busy_stretches(plan, seam.line, crossing.stretches)
  }

  stretches = traffic.busy_stretches(plan, seam.line)
  prove if stretches.size > 0 { traffic.is_busy(plan, seam.line, stretches[0].span.from) }
  longest = try stretches.max_by(stretch => stretch.span.length())
  area = plan.area_at(longest.middle()) else panic("a seam has floor on both sides")
  Crossing { seam, stretches, area, is_under_a_door: runs.is_under_a_door(plan, seam.line) }
}

pub fn Crossing.length(self) -> Int { @stretches.sum(stretch => stretch.span.length()) }

// The length to order reaches the end of every cut, and no further.
pub fn Estimate.length(self) -> Int {
  claim every piece in 0..@labels.size { 0 <= @cut(piece).left and @cut(piece).right <= result }
  claim result == 0 or any piece in 0..@labels.size { @cut(piece).right == result }

  @cutting.roll.length
}

pub fn Estimate.ordered_area(self) -> Int { @cutting.roll.rect().area() }
pub fn Estimate.seam_length(self) -> Int { @seams.sum(seam => seam.line.span.length()) }
pub fn Estimate.busy_length(self) -> Int { @crossings.sum(crossing => crossing.length()) }

// The rectangle round a piece's carpet, on the roll.
pub fn Estimate.cut(self, piece: Size) -> Rect {
  claim every rect in @cutting.roll.shapes[piece].rects { result.holds(rect) }
  claim is_snug(result, @cutting.roll.shapes[piece].rects)

  @cutting.roll.shapes[piece].bounds
}

// The other pieces that have some of their carpet in this one's rectangle. If there are any, it has
// to be cut to shape.
pub fn Estimate.pieces_within(self, piece: Size) -> List<Size> {
  require piece < @labels.size
  spec shapes = @cutting.roll.shapes
  claim every other in result {
    other != piece
      and other < shapes.size
      and any rect in shapes[other].rects { rect.overlaps(@cut(piece)) }
  }

  // Cutting out the rectangle takes no carpet from a piece that isn't named.
  claim every other, shape in shapes {
    every point: Point {
      if other != piece and @cut(piece).has(point) and any rect in shape.rects { rect.has(point) } {
        result.has(other)
      }
    }
  }

  cut = @cut(piece)
  var within = List<Size>()
  for other, shape in @cutting.roll.shapes {
    if other != piece
        and shape.bounds.overlaps(cut)
        and shape.rects.any(rect => rect.overlaps(cut)) {
      within.push(other)
    }
  }

  within
}

pub fn Estimate.floor_area(self) -> Int {
  @cutting.pieces.sum(piece => piece.region.patches.sum(patch => patch.rect.area()))
}

// If larger pieces already take the whole length of roll that this one is cut from, it comes out of
// their leftovers. This gives the one that it lies beside the most.
pub fn Estimate.leftover_of(self, piece: Size) -> Size? {
  own = @cut(piece).along(:horizontal)
  var hosts = List<Size>()
  for other, label in @labels {
    if not label.is_step and @cut(other).area() > @cut(piece).area() { hosts.push(other) }
  }

  taken = merged(hosts.map(host => @cut(host).along(:horizontal)))
  if not taken.any(span => span.shared_with(own) == own) { return none }
  hosts.max_by(host => @cut(host).along(:horizontal).shared_with(own).length())
}

pub fn Estimate.leftover_count(self) -> Int {
  List.filled_by(@labels.size, piece => @leftover_of(piece)).count(host => host is not none)
}

// A pin has no seam if the carpet on its two sides is all one piece.
pub fn Estimate.seam_of(self, pin: Size) -> read Seam? {
  @seams.first_where(seam => seam.pin == pin)
}

pub fn Estimate.title_of(self, pin: Size) -> Text {
  if @seam_of(pin) is some(seam) { "Seam {@name_of(seam)}" } else { "Unused seam" }
}

// Names the pieces on each side, as in "A | B, C".
pub fn Estimate.name_of(self, seam: Seam) -> Text {
  [seam.before, seam.after]
    .map(side => side.map(piece => @labels[piece].name).join(", "))
    .join(" | ")
}

// How much longer the order is than for the same plan in plain carpet, if it's longer.
pub fn Estimate.added_by_pattern(self, plan: Plan) -> Int? {
  if plan.pattern.is_plain() { return none }
  var unpatterned = copy plan
  unpatterned.set_pattern(plain) catch _ { panic("any roll has room for plain carpet") }
  added = @length() - cut_up(unpatterned).roll.length
  if added > 0 { added } else { none }
}
