// A field for a length, which is applied at Enter or when the person leaves it.
import page
import widgets/toasts
import ../rules/parts { Refusal }
import ../rules/units { BareNumber }
import ../state/job
import ../state/wording

pub view LengthField(
  label: Str,
  length: Int,
  least: Int,
  most: Int,
  on.set: Int,
  bare: BareNumber = :large,
  // With this, a length isn't rounded. One that isn't whole is refused for this reason.
  if_not_whole: Refusal? = none,
) {
  var problem: Text? = none

  task clear_problem {
    restart on length, if_not_whole
    @problem = none
  }

  fn submit(typed: Str) {
    @problem = none
    units = job.plan.units
    match units.read_length(typed, bare: bare) {
      some(read) if least <= read <= most => {
        if if_not_whole is some(refusal) and not units.is_whole(typed, bare) {
          @problem = wording.explain(refusal, units)
        } else if read == 0 and typed.bytes.any(digit => digit is '1'..='9') {
          @problem = wording.rounded_away(units, bare)
        } else {
          on.set(read)
        }
      }
      some(_) => @problem = "It can be from {job.length_text(least)} to {job.length_text(most)}."
      none
        if if_not_whole is some(refusal)
          and typed.chars.any(char => char is '/' | '¼' | '½' | '¾') =>
            @problem = wording.explain(refusal, units)
      none => @problem = "Write it like {job.length_text(length)}."
    }

    // Once the person has left the field, it may go or be out of sight, with the note under it.
    if @problem is some(problem) and not page.exists("input:focus") {
      toasts.show("“{label}” wasn't changed. {problem}", kind: :warning)
    }
  }

  <div class="field">
    <label>
      {label}
      <input
        autocomplete="off"
        spellcheck="false"
        value={job.length_text(length)}
        on.change={submit(value)}
      />
    </label>
    if @problem is some(problem) { <small class="danger" role="alert">{problem}</small> }
  </div>
}
