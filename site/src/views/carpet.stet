// The carpet itself: which way its pile runs, how wide the roll is, how much is trimmed off, and
// its pattern.
import icons { Icon }
import ../rules/cutting { cut_up }
import ../rules/geometry { Direction }
import ../rules/pattern { Pattern, Repeat, max_repeat }
import ../rules/plan { Plan, max_roll_width, max_trim, min_roll_width }
import ../state/job
import ./length_field { LengthField }

pub view CarpetPanel() {
  // Opposite piles take the same length, so there's only one other figure to work out. It waits for
  // the end of a drag.
  live turned_length = length_if_turned(job.saved_plan)

  <section class="panel">
    <header>
      <h2>"Pile runs {job.plan.pile.name}"</h2>
      <p class="muted">"on every piece"</p>
    </header>
    <div class="piles screen-only" role="group" aria-label="Pile direction">
      for pile in [Direction.north, :south, :west, :east] {
        <button
          data-pile={pile.name}
          aria-pressed={job.plan.pile == pile}
          on.click={job.change(plan => plan.set_pile(pile))}
        >
          <span>
            <Icon name={icons.chevrons_up} style.rotate="{Int(pile) * 90}deg"/>{pile.label}
          </span>
          <small>
            length = if pile.axis == job.plan.pile.axis {
              some(job.estimate.length())
            } else {
              @turned_length
            }
            if length is some(found) { {job.length_text(found)} } else { "No match" }
          </small>
        </button>
      }
    </div>
    <div class="fields">
      <LengthField
        label="Roll width"
        length={job.plan.roll_width}
        least={min_roll_width}
        most={max_roll_width}
        on.set={job.change(plan => plan.set_roll_width(value))}
      />
      <LengthField
        label="Trim on each edge"
        length={job.plan.trim}
        least={0}
        most={max_trim}
        bare={:small}
        on.set={job.change(plan => plan.set_trim(value))}
      />
    </div>
    <PatternFields/>
  </section>
}

view PatternFields() {
  fn set_pattern(along: Repeat, across: Repeat, is_half_drop: Bool) {
    job.change(plan => plan.set_pattern(Pattern(along, across, is_half_drop)))
  }

  live pattern = job.plan.pattern

  <div class="fields">
    <RepeatField
      label="Repeat along"
      repeat={@pattern.along}
      on.set={set_pattern(value, @pattern.across, @pattern.is_half_drop)}
    />
    <RepeatField
      label="Repeat across"
      repeat={@pattern.across}
      on.set={set_pattern(@pattern.along, value, @pattern.is_half_drop)}
    />
  </div>
  <div class="fields switches">
    <label>
      <input
        type="checkbox"
        checked={@pattern.is_half_drop}
        on.change={set_pattern(@pattern.along, @pattern.across, checked)}
      />
      "Half drop"
    </label>
    <label>
      <input
        type="checkbox"
        checked={job.plan.matches_under_doors}
        on.change={job.change(plan => plan.matches_under_doors = checked)}
      />
      "Match under doors"
    </label>
  </div>
}

view RepeatField(label: Str, repeat: Repeat, on.set: Repeat) {
  <LengthField
    label={label}
    length={repeat}
    least={0}
    most={max_repeat(job.plan.units)}
    bare={:small}
    if_not_whole={:repeat_not_whole}
    on.set={on.set(value)}
  />
}

fn length_if_turned(plan: Plan) -> Int? {
  var turned = copy plan
  turned.set_pile(if plan.pile.axis == :vertical { :east } else { :south }) catch _ { return none }
  cut_up(turned).roll.length
}
