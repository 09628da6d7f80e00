// The plan that's being worked on, which is saved in the browser, with its history.
import json
import storage
import extra/undo
import widgets/toasts
import ../editing/gesture { Edit }
import ../rules/estimate { Estimate }
import ../rules/examples
import ../rules/geometry { Direction }
import ../rules/parts { Refusal }
import ../rules/piece_limit { has_too_many_pieces }
import ../rules/plan { Part, Plan }
import ./camera
import ./pointer
import ./wording

live store = storage.slot(
  "plan",
  examples.upstairs(),
  from_text: read_save,
  on.outside_change: forget_history(),
)

var history = undo.History<Plan>.new()
var chosen: Part? = none

// What a drag would do if it ended now.
pub var draft: Edit? = none

// The length to order before the latest change.
var earlier_length: Int? = none

// The piece that's being pointed at, which lights up on the floor, on the roll and in the list.
pub var lit_piece: Size? = none

pub live saved_plan = @store.value
pub live saved_estimate = Estimate.of(@saved_plan)

// The page shows these, so every figure follows a drag.
pub live plan = @draft?.plan else @saved_plan
pub live estimate = if @draft is none { @saved_estimate } else { Estimate.of(@plan) }
pub live selection = if @draft is some(draft) { draft.part } else { @chosen }

pub live is_unreadable = @store.is_unreadable
pub live can_undo = @history.can_undo()
pub live can_redo = @history.can_redo()

// How much the drag, or else the latest change, adds to the order.
pub live added_length = {
  before = if @draft is none { @earlier_length } else { some(@saved_estimate.length()) }
  @estimate.length() - (before else @estimate.length())
}

// A plan that's over the limit is set aside, as one that's damaged is.
fn read_save(text: Str) -> Plan? {
  found = try json.try_decode<Plan>(text)
  if has_too_many_pieces(found) { none } else { found }
}

// What the browser holds, whether or not it can be read.
pub fn saved_text() -> Text { Storage.get(:local, "plan") else "" }

pub fn length_text(length: Int) -> Text { @plan.units.length_text(length) }

pub fn light(piece: Size?) { @lit_piece = piece }
pub fn preview(take edited: Edit?) { @draft = edited }

// During a drag the board shows the draft, whose parts may not be in the saved plan.
pub fn select(part: Part?) {
  if @draft is none { @chosen = part }
}

pub fn commit(edited: Edit) {
  lost = if edited.plan.areas == @saved_plan.areas {
    0
  } else {
    @saved_plan.pins.size - edited.plan.pins.size
  }

  step_to(edited.plan)
  @chosen = edited.part
  if lost > 0 { toasts.show(wording.lost_seams(lost), kind: :warning) }
}

// Makes the plan one step of the history, unless it's the same as before. Every new plan comes this
// way, so none that's saved is too large to open.
pub fn step_to(next: Plan) {
  pointer.give_up()
  if next != @saved_plan {
    check_limit(next)
    @history.record(@saved_plan)
    @earlier_length = @saved_estimate.length()
    save(next)
  }
}

pub fn check_limit(next: Plan) {
  if has_too_many_pieces(next) { fail Refusal.too_many_pieces }
}

// Keeps the selection. If the change is refused, this says why, and the plan stays as it was.
pub fn change(make_change: fn(edit Plan) fails Refusal) {
  // A panel may be showing a part that's only in the draft.
  if @draft is not none { return toasts.show("Finish the drag first.", kind: :warning) }
  var changed = @saved_plan
  make_change(edit changed) catch refusal { return refuse(refusal) }
  commit(Edit { plan: changed, part: @chosen }) catch refusal { refuse(refusal) }
}

pub fn set_area_pile(index: Size, pile: Direction?) {
  before = copy @saved_plan.areas
  change(plan => plan.set_area_pile(index, pile))
  var others = 0
  for at, area in @saved_plan.areas { others += Int(at != index and area != before[at]) }
  if others > 0 { toasts.show(wording.turned_too(others)) }
}

pub fn refuse(refusal: Refusal) {
  toasts.show(wording.explain(refusal, @plan.units), kind: :warning)
}

pub fn remove_selection() {
  if pointer.is_editing { return }
  part = @chosen else return
  var changed = @saved_plan
  changed.remove(part)
  commit(Edit { plan: changed, part: none }) catch refusal { refuse(refusal) }
}

pub fn go_back() {
  var earlier = copy @saved_plan
  let_go()
  if @history.undo(edit earlier) { save(earlier) }
}

pub fn go_forward() {
  var later = copy @saved_plan
  let_go()
  if @history.redo(edit later) { save(later) }
}

fn save(changed: Plan) {
  @lit_piece = none
  @store.set(changed)
  camera.keep_in_view(changed)
}

// Parts and pieces are known by their positions, which mean nothing in another version of the plan.
pub fn let_go() {
  pointer.give_up()
  (@chosen, @lit_piece, @earlier_length) = (none, none, none)
}

// Undo would erase what another tab has just saved.
fn forget_history() {
  let_go()
  @history.clear()
  camera.keep_in_view(@saved_plan)
}
