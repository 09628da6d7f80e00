// The carpet that's still free, as a layout is built up.
import ./geometry { Rect }

// No roll is nearly this long.
const endless = 1_000_000_000

pub type Spare {
  pub readonly width: Int,
  pub readonly taken: List<Rect>,
  // Every empty rectangle that can't be made any larger, in order from the left. They overlap.
  pub readonly gaps: List<Rect>,
}

pub fn Spare.new(width: Int) -> Spare {
  Spare { width, taken: [], gaps: [Rect { left: 0, top: 0, right: endless, bottom: width }] }
}

pub fn Spare.cut_out(edit self, cut: Rect) {
  @taken.push(cut)
  var parts = List<Rect>(), beside = List<Rect>()
  for at in reverse 0..@gaps.partition_point(gap => gap.left <= cut.right) {
    gap = @gaps[at]
    if gap.right < cut.left { continue }
    if gap.overlaps(cut) {
      if gap.left < cut.left { parts.push(Rect { ..gap, right: cut.left }) }
      if gap.top < cut.top { parts.push(Rect { ..gap, bottom: cut.top }) }
      if gap.right > cut.right { parts.push(Rect { ..gap, left: cut.right }) }
      if gap.bottom > cut.bottom { parts.push(Rect { ..gap, top: cut.bottom }) }
      _ = @gaps.remove(at)
    } else {
      beside.push(gap)
    }
  }

  // Each part touches the cut, so only another part or a gap that's beside it can hold one.
  while parts.pop() is some(part) {
    if beside.any(gap => gap.holds(part)) or parts.any(other => other.holds(part)) { continue }
    beside.push(part)
    @gaps.insert(@gaps.partition_point(gap => gap.left <= part.left), part)
  }
}
