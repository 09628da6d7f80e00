// A field for a length, which is applied at Enter or when the person leaves it.
import page
import widgets/toasts
import ../editing/typed_lengths { Dimension }
import ../state/job
import ../state/wording

pub view LengthField(label: Str, dimension: Dimension, length: Int, on.set: Int) {
  var problem: Text? = none

  // A note about a repeat gives advice for one kind of match, so it goes when that changes.
  live is_half_drop = dimension == :repeat and job.plan.pattern.is_half_drop

  task clear_problem {
    restart on length, @is_half_drop
    @problem = none
  }

  fn submit(typed: Str) {
    @problem = none
    read = dimension.read(typed, job.plan.units) catch mistake {
      return refuse(wording.explain_mistake(mistake, job.plan, length))
    }

    on.set(read)
  }

  fn refuse(reason: Text) {
    @problem = reason

    // Once the person has left the field, it may go or be out of sight, with the note under it.
    if not page.exists("input:focus") {
      toasts.show(wording.left_unchanged(label, reason), kind: :warning)
    }
  }

  <div class="field">
    <label>
      {label}
      <input
        autocomplete="off"
        spellcheck="false"
        value={job.length_text(length)}
        on.change={submit(value)}
      />
    </label>
    if @problem is some(problem) { <small class="danger" role="alert">{problem}</small> }
  </div>
}
