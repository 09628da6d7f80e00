import ./geometry { Direction }
import ./pieces { divide }
import ./sketches { Sketch, rough_plan, with_any_pattern, with_any_piles }

test "a plan has too many pieces just when some pile would make them" (sketch: Sketch, seed: u32) {
  plain = [sketch.plan(), rough_plan(seed)]
  unturned = plain + plain.map(it => with_any_pattern(it, seed))
  for plan in unturned + unturned.map(it => with_any_piles(it, seed)) {
    counts = Direction.all.filter_map(pile => {
      var turned = copy plan
      turned.set_pile(pile) catch _ { return none }
      divide(turned).size
    })

    for most in counts.flat_map(count => [max(count - 1, 0), count]) {
      expect has_too_many_pieces(plan, most: most) == counts.any(count => count > most)
    }
  }
}
