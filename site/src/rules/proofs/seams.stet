part of seams

spec fn is_bordered(borders: [Border], stitch: Stitch) -> Bool {
  any border in borders { is_on(border.line, stitch) }
}

spec fn lie_on(track: Track, borders: [Border]) -> Bool {
  every border in borders {
    border.line.axis == track.axis and border.line.at == track.at
  }
}

spec fn is_between(before: Patch, after: Patch, line: Line) -> Bool {
  before.rect.across(line.axis).to == line.at
    and after.rect.across(line.axis).from == line.at
    and line.span == before.rect.along(line.axis).shared_with(after.rect.along(line.axis))
}

spec fn is_border(pieces: [Region], border: Border) -> Bool {
  border.before < pieces.size
    and border.after < pieces.size
    and border.before != border.after
    and any before in pieces[border.before].patches {
      any after in pieces[border.after].patches { is_between(before, after, border.line) }
    }
}

spec fn only_gained_borders(borders: [Border], earlier: [Border], pieces: [Region]) -> Bool {
  (every border in earlier { borders.has(border) })
    and every border in borders { earlier.has(border) or is_border(pieces, border) }
}

spec fn has_borders_of(borders: [Border], own: Patch, others: [Patch]) -> Bool {
  every other in others {
    if own.rect.border_with(other.rect) is some(line) {
      any border in borders { border.line == line }
    }
  }
}

spec fn has_borders(borders: [Border], one: Region, another: Region) -> Bool {
  every own in one.patches { has_borders_of(borders, own, another.patches) }
}

spec fn have_all_borders(borders: [Border], pieces: [Region], done: Int) -> Bool {
  require 0 <= done <= pieces.size

  every i in 0..done {
    every j in i + 1..pieces.size { has_borders(borders, pieces[i], pieces[j]) }
  }
}

spec fn is_tucked(tucks: [Line], line: Line) -> Bool {
  any tuck in tucks { tuck.overlaps(line) }
}

proof fn borders_are_meetings(pieces: [Region], tucks: [Line], borders: [Border], stitch: Stitch) {
  require every border in borders {
    is_border(pieces, border) and not is_tucked(tucks, border.line)
  }

  claim if is_bordered(borders, stitch) { pieces_meet_at(pieces, tucks, stitch) }
}

proof fn meetings_are_borders(
  pieces: [Region],
  tucks: [Line],
  all: [Border],
  borders: [Border],
  stitch: Stitch,
) {
  require have_all_borders(all, pieces, pieces.size)
  require every border in all { is_tucked(tucks, border.line) or borders.has(border) }
  claim if pieces_meet_at(pieces, tucks, stitch) { is_bordered(borders, stitch) }
}
