// The seams are read off the finished pieces, so none is shown that isn't there, and none is
// missed.
import ./geometry { Axis, Line, merged }
import ./patches { Region }
import ./plan { Plan }
import ./runs

pub data Seam {
  line: Line,
  // The pin that put it there. With none, it's forced by the roll's width or by a thin wall.
  pin: Size?,
  // The pieces to its left or above it, and those to its right or below it.
  before: List<Size>,
  after: List<Size>,
}

// Where one patch meets a patch of another piece.
data Border { line: Line, before: Size, after: Size }

pub fn find_seams(plan: Plan, pieces: [Region]) -> List<Seam> {
  tucks = runs.tucks_in(plan)
  pinned = runs.pinned_runs(plan)
  var by_line = Map<(Axis, Int, Size?), List<Border>>()
  for border in borders_between(pieces) {
    if tucks.any(tuck => tuck.overlaps(border.line)) { continue }
    pin = pinned.find_where(run => run.overlaps(border.line))
    by_line.get_or_insert((border.line.axis, border.line.at, pin), []).push(border)
  }

  var seams = List<Seam>()
  for (axis, at, pin), borders in by_line {
    for span in merged(borders.map(border => border.line.span)) {
      along = borders.filter(border => border.line.span.overlaps(span))
      (before, after) = (distinct(along.map(it => it.before)), distinct(along.map(it => it.after)))
      seams.push(Seam { line: Line { axis, at, span }, pin, before, after })
    }
  }

  seams
}

fn borders_between(pieces: [Region]) -> List<Border> {
  var borders = List<Border>()
  for first, piece in pieces {
    for second in first + 1..pieces.size {
      for own in piece.patches {
        for other in pieces[second].patches {
          line = own.rect.border_with(other.rect) else continue
          is_before = own.rect.across(line.axis).to == line.at
          (before, after) = if is_before { (first, second) } else { (second, first) }
          borders.push(Border { line, before, after })
        }
      }
    }
  }

  borders
}

fn distinct(pieces: [Size]) -> List<Size> {
  var sorted = pieces.sorted()
  sorted.dedup()
  sorted
}
