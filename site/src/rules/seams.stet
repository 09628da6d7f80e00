// The seams are read off the finished pieces, so none is shown that isn't there, and none is
// missed. There are two kinds:
//
// - A pinned seam is held by one of the plan's pins. README.md calls it a drawn seam.
// - A forced seam has no pin, and is there for the roll's width or a thin wall. The page shows it
//   dashed, and README.md calls it a dashed seam. Taking hold of one pins it.
import ./geometry { Axis, Line, lies_in, merged }
import ./patches { Patch, Region, opens_onto }
import ./plan { Plan }
import ./runs

part proofs/seams

pub data Seam {
  line: Line,
  // The pin that put it there. With none, it's forced.
  pin: Size?,
  // The pieces to its left or above it, and those to its right or below it.
  before: List<Size>,
  after: List<Size>,
}

// Where one patch meets a patch of another piece.
data Border { line: Line, before: Size, after: Size }

// A line, and the pin whose run is there.
data Track { axis: Axis, at: Int, pin: Size? }

// One inch or centimeter of a line.
pub data Stitch { axis: Axis, at: Int, along: Int }

pub spec fn is_on(line: Line, stitch: Stitch) -> Bool {
  line.axis == stitch.axis and line.at == stitch.at and line.span.has(stitch.along)
}

// The two patches lie on either side of the stitch, and no tuck runs between them.
pub spec fn meet_at(before: Patch, after: Patch, tucks: [Line], stitch: Stitch) -> Bool {
  opens_onto(before.rect, after.rect, stitch.axis, tucks)
    and after.rect.across(stitch.axis).from == stitch.at
    and before.rect.along(stitch.axis).has(stitch.along)
    and after.rect.along(stitch.axis).has(stitch.along)
}

pub spec fn pieces_meet_at(pieces: [Region], tucks: [Line], stitch: Stitch) -> Bool {
  opaque

  any i in 0..pieces.size {
    any j in 0..pieces.size {
      i != j and any before in pieces[i].patches {
        any after in pieces[j].patches { meet_at(before, after, tucks, stitch) }
      }
    }
  }
}

pub spec fn is_seamed(seams: [Seam], stitch: Stitch) -> Bool {
  any seam in seams { is_on(seam.line, stitch) }
}

pub fn find_seams(plan: Plan, pieces: [Region]) -> List<Seam> {
  claim every stitch: Stitch {
    is_seamed(result, stitch) == pieces_meet_at(pieces, runs.tucks_in(plan), stitch)
  }

  tucks = runs.tucks_in(plan)
  all = borders_between(pieces)
  borders = all.filter(border => not tucks.any(tuck => tuck.overlaps(border.line)))
  prove every stitch: Stitch {
    is_bordered(borders, stitch) == pieces_meet_at(pieces, tucks, stitch)
  } by {
    borders_are_meetings(pieces, tucks, borders, stitch)
    meetings_are_borders(pieces, tucks, all, borders, stitch)
  }

  join_up(by_track(borders, runs.pinned_runs(plan)))
}

fn by_track(borders: [Border], pinned: [Line]) -> Map<Track, List<Border>> {
  claim every track, found in result {
    lie_on(track, found) and every border in found { borders.has(border) }
  }

  claim every border in borders {
    any _, found in result { found.has(border) }
  }

  var tracks = Map<Track, List<Border>>()
  for done, border in borders {
    invariant every track, found in tracks {
      lie_on(track, found) and every other in found { borders.has(other) }
    }

    invariant every other in borders[..done] {
      tracks.get(track_of(other.line, pinned)) is some(found) and found.has(other)
    }

    tracks.get_or_insert(track_of(border.line, pinned), []).push(border)
  }

  tracks
}

fn track_of(line: Line, pinned: [Line]) -> Track {
  Track { axis: line.axis, at: line.at, pin: pinned.find_where(run => run.overlaps(line)) }
}

fn join_up(tracks: Map<Track, List<Border>>) -> List<Seam> {
  proved require every track, borders in tracks { lie_on(track, borders) }
  claim every stitch: Stitch {
    is_seamed(result, stitch) == any _, borders in tracks { is_bordered(borders, stitch) }
  }

  var seams = List<Seam>()
  for track, borders in tracks { seams.append(seams_on(track, borders)) }

  seams
}

fn seams_on(track: Track, borders: [Border]) -> List<Seam> {
  proved require lie_on(track, borders)
  claim every stitch: Stitch { is_seamed(result, stitch) == is_bordered(borders, stitch) }

  Track { axis, at, pin } = track
  spans = merged(borders.map(border => border.line.span))

  seams = spans.map(span => {
    along = borders.filter(border => border.line.span.overlaps(span))
    (before, after) = (distinct(along.map(it => it.before)), distinct(along.map(it => it.after)))
    Seam { line: Line { axis, at, span }, pin, before, after }
  })

  prove every stitch: Stitch {
    is_seamed(seams, stitch)
      == (stitch.axis == axis and stitch.at == at and lies_in(spans, stitch.along))
  }

  seams
}

fn borders_between(pieces: [Region]) -> List<Border> {
  claim every border in result { is_border(pieces, border) }
  claim have_all_borders(result, pieces, pieces.size)

  var borders = List<Border>()
  for first in 0..pieces.size {
    for second in first + 1..pieces.size {
      invariant every j in first + 1..second { has_borders(borders, pieces[first], pieces[j]) }

      add_borders(edit borders, pieces, first, second)
    }
  }

  borders
}

fn add_borders(edit borders: List<Border>, pieces: [Region], first: Size, second: Size) {
  require first < second < pieces.size
  claim only_gained_borders(borders, old borders, pieces)
  claim has_borders(borders, pieces[first], pieces[second])

  (ours, theirs) = (pieces[first].patches, pieces[second].patches)
  for own in ours {
    for j, other in theirs {
      invariant only_gained_borders(borders, old borders, pieces)
      invariant has_borders_of(borders, own, theirs[..j])

      line = own.rect.border_with(other.rect) else continue
      is_before = own.rect.across(line.axis).to == line.at
      (before, after) = if is_before { (first, second) } else { (second, first) }
      borders.push(Border { line, before, after })
    }
  }
}

fn distinct(pieces: [Size]) -> List<Size> {
  var sorted = pieces.sorted()
  sorted.dedup()
  sorted
}
