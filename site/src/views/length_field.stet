// A field for a length, which is applied at Enter or when the person leaves it.
import page
import widgets/toasts
import ../rules/units { BareNumber }
import ../state/job

pub view LengthField(
  label: Str,
  length: Int,
  least: Int,
  most: Int,
  on.set: Int,
  bare: BareNumber = :large,
) {
  var problem: Text? = none

  task clear_problem {
    restart on length
    @problem = none
  }

  fn submit(typed: Str) {
    @problem = none
    match job.plan.units.read_length(typed, bare: bare) {
      some(read) if least <= read <= most => on.set(read)
      some(_) => @problem = "It can be from {job.length_text(least)} to {job.length_text(most)}."
      none => @problem = "Write it like {job.length_text(length)}."
    }

    // Once the person has left the field, it may go or be out of sight, with the note under it.
    if @problem is some(problem) and not page.exists("input:focus") {
      toasts.show("“{label}” wasn't changed. {problem}", kind: :warning)
    }
  }

  <div class="field">
    <label>
      {label}
      <input
        autocomplete="off"
        spellcheck="false"
        value={job.length_text(length)}
        on.change={submit(value)}
      />
    </label>
    if @problem is some(problem) { <small class="danger" role="alert">{problem}</small> }
  </div>
}
