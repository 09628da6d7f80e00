// Everything that the page reports about a plan.
import ./cutting { Cutting, cut_up }
import ./geometry { Line, Rect, merged }
import ./labels { Label, label_all }
import ./plan { Plan }
import ./runs
import ./seams { Seam, find_seams }
import ./traffic

// A seam that's walked on. `area` is where its longest busy stretch is.
pub data Crossing { seam: Seam, stretches: List<Line>, area: Size, is_in_doorway: Bool }

// The labels are in the same order as the pieces.
pub data Estimate {
  cutting: Cutting,
  labels: List<Label>,
  seams: List<Seam>,
  crossings: List<Crossing>,
}

pub fn Estimate.of(plan: Plan) -> Estimate {
  claim terminates

  cutting = cut_up(plan)
  regions = cutting.pieces.map(piece => piece.region)
  seams = find_seams(plan, regions)

  // A doorway's seam can seldom be helped, so those come last.
  crossings = seams
    .filter_map(seam => crossing_on(plan, seam))
    .sorted_by(it => (it.is_in_doorway, -it.length()))
  Estimate { cutting, labels: label_all(plan, regions), seams, crossings }
}

fn crossing_on(plan: Plan, seam: Seam) -> Crossing? {
  stretches = traffic.busy_stretches(plan, seam.line)
  longest = try stretches.max_by(stretch => stretch.span.length())
  area = plan.area_at(longest.middle()) else panic("a seam has floor on both sides")
  Crossing { seam, stretches, area, is_in_doorway: runs.is_in_doorway(plan, seam.line) }
}

pub fn Crossing.length(self) -> Int { @stretches.sum(stretch => stretch.span.length()) }

pub fn Estimate.length(self) -> Int { @cutting.roll.length }
pub fn Estimate.ordered_area(self) -> Int { @cutting.roll.rect().area() }
pub fn Estimate.seam_length(self) -> Int { @seams.sum(seam => seam.line.span.length()) }
pub fn Estimate.busy_length(self) -> Int { @crossings.sum(crossing => crossing.length()) }

// The rectangle round a piece's carpet, on the roll.
pub fn Estimate.cut(self, piece: Size) -> Rect { @cutting.roll.shapes[piece].bounds }

pub fn Estimate.floor_area(self) -> Int {
  @cutting.pieces.sum(piece => piece.region.patches.sum(patch => patch.rect.area()))
}

// If larger pieces already take the whole length of roll that this one is cut from, it comes out of
// their leftovers. This gives the one that it lies beside the most.
pub fn Estimate.leftover_of(self, piece: Size) -> Size? {
  own = @cut(piece).along(:horizontal)
  var hosts = List<Size>()
  for other, label in @labels {
    if not label.is_step and @cut(other).area() > @cut(piece).area() { hosts.push(other) }
  }

  taken = merged(hosts.map(host => @cut(host).along(:horizontal)))
  if not taken.any(span => span.shared_with(own) == own) { return none }
  hosts.max_by(host => @cut(host).along(:horizontal).shared_with(own).length())
}

pub fn Estimate.leftover_count(self) -> Int {
  List.filled_by(@labels.size, piece => @leftover_of(piece)).count(host => host is not none)
}

// A pin has no seam if the carpet on its two sides is all one piece.
pub fn Estimate.seam_of(self, pin: Size) -> read Seam? {
  @seams.first_where(seam => seam.pin == pin)
}

pub fn Estimate.title_of(self, pin: Size) -> Text {
  if @seam_of(pin) is some(seam) { "Seam {@name_of(seam)}" } else { "Unused seam" }
}

// Names the pieces on each side, as in "A | B, C".
pub fn Estimate.name_of(self, seam: Seam) -> Text {
  [seam.before, seam.after]
    .map(side => side.map(piece => @labels[piece].name).join(", "))
    .join(" | ")
}
