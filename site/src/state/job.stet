// The plan that's being worked on, which is saved in the browser.
import storage
import ../rules/estimate { Estimate }
import ../rules/examples

live store = storage.slot("plan", examples.upstairs())

pub live plan = @store.value
pub live estimate = Estimate.of(@plan)

pub fn length_text(length: Int) -> Text { @plan.units.length_text(length) }

// The piece that's being pointed at, which lights up on the floor, on the roll and in the list.
pub var lit_piece: Size? = none

pub fn light(piece: Size?) { @lit_piece = piece }
