// Things that break no rule, but that an installer would want to know about.
import ./estimate { Estimate }
import ./geometry { Direction }
import ./parts { Area }
import ./plan { Plan }

pub type Advice =
  // Pile that doesn't run down the stairs wears quickly, and opens up over each nose.
  | stairs_against_pile(area: Size, down: Direction)
  | sliver(piece: Size, width: Int)
  // The carpet finds another way round, so both sides of this pin are one piece.
  | unused_seam(pin: Size)
  | loose_doorway(area: Size)

pub fn advise(plan: Plan, estimate: Estimate) -> List<Advice> {
  var advice = List<Advice>()
  for index, area in plan.areas {
    if area.flight() is some(flight) and flight.down != (area.pile else plan.pile) {
      advice.push(:stairs_against_pile(index, flight.down))
    }

    if area.kind == :doorway and touched_count(plan, area) < 2 {
      advice.push(:loose_doorway(index))
    }
  }

  for index, piece in estimate.cutting.pieces {
    outline = piece.region.bounds()
    width = min(outline.width(), outline.height())
    if width < plan.units.usual().grid { advice.push(:sliver(index, width)) }
  }

  for index in 0..plan.pins.size {
    if estimate.seam_of(index) is none { advice.push(:unused_seam(index)) }
  }

  advice
}

fn touched_count(plan: Plan, doorway: Area) -> Int {
  plan.areas.count(other => other.rect.touches(doorway.rect))
}
