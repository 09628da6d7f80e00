// Starting another plan, and taking one in or out of the page.
import json
import storage
import widgets/toasts
import ../editing/file_check { FiledCarpet }
import ../editing/shelf { Shelf, is_worth_keeping }
import ../rules/plan { Plan }
import ./camera
import ./job
import ./pointer
import ./wording

// The largest plan that's allowed is a small part of this.
const max_file_size = 1_000_000

live shelved = storage.slot("replaced", Shelf {})
pub live replaced_plans = @shelved.value.plans

// This is a step like any other, so Undo brings back the plan that it replaces.
pub fn start(plan: Plan) {
  last = copy job.saved_plan
  is_replacing = plan != last and is_worth_keeping(last)
  job.step_to(plan) catch refusal { return job.refuse(refusal) }
  if is_replacing { @shelved.change(it => it.put(last)) }
  job.let_go()
  pointer.choose(if plan.areas.is_empty() { :room } else { :select })
  camera.fit()
  if is_replacing {
    toasts.show("Undo brings back your last plan, which is also kept under New.")
  }
}

pub action open(file: File) {
  restart if running

  text = if Files.size(file) <= max_file_size { await Files.read_text(file) } else { none }
  if json.try_decode<Plan>(text else "") is some(plan) {
    start(plan)
  } else {
    notice = "“{Files.name(file)}” isn't a plan that this page can open."
    toasts.show(
      if flaw_in(text else "") is some(flaw) { "{notice} {flaw}" } else { notice },
      kind: :error,
    )
  }
}

fn flaw_in(text: Str) -> Text? {
  carpet = try json.try_decode<FiledCarpet>(text)
  carpet.check() catch refusal { return wording.explain(refusal, carpet.units) }
  none
}

pub fn download() { download_text(json.encode(job.saved_plan)) }

pub fn download_text(text: Str) {
  Files.download(Files.from_bytes("carpet-plan.json", "application/json", text))
}

// On paper, the plan is whole and nothing is highlighted.
pub action print() {
  skip if running

  job.let_go()
  camera.fit()
  await next_draw()
  Window.print()
}
