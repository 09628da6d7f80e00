// The carpet itself: which way its pile runs, how wide the roll is, how much is trimmed off, and
// its pattern.
import icons { Icon }
import ../rules/geometry { Direction }
import ../rules/pattern { Pattern, Repeat }
import ../rules/pile_comparison { PileComparison }
import ../state/job
import ./length_field { LengthField }

pub view CarpetPanel() {
  // This waits for the end of a drag.
  live comparison = PileComparison.of(job.saved_plan)

  <section class="panel">
    <header>
      <h2>"Pile runs {job.plan.pile.name}"</h2>
      <p class="muted">{pile_reach()}</p>
    </header>
    <div class="piles screen-only" role="group" aria-label="Pile direction">
      for pile in [Direction.north, :south, :west, :east] {
        <button
          data-pile={pile.name}
          aria-pressed={job.plan.pile == pile}
          on.click={job.change(plan => plan.set_pile(pile))}
        >
          <span>
            <Icon name={icons.chevrons_up} style.rotate="{Int(pile) * 90}deg"/>{pile.label}
          </span>
          <small>
            length = @comparison.length_with(pile, job.estimate.length())
            if length is some(found) { {job.length_text(found)} } else { "No match" }
          </small>
        </button>
      }
    </div>
    <div class="fields">
      <LengthField
        label="Roll width"
        dimension={:roll_width}
        length={job.plan.roll_width}
        on.set={job.change(plan => plan.set_roll_width(value))}
      />
      <LengthField
        label="Trim on each edge"
        dimension={:trim}
        length={job.plan.trim}
        on.set={job.change(plan => plan.set_trim(value))}
      />
    </div>
    <PatternFields/>
  </section>
}

fn pile_reach() -> Text {
  pieces = job.estimate.cutting.pieces
  count = pieces.count(piece => piece.pile == job.plan.pile)
  if count == pieces.size { return "on every piece" }
  "on {count.with_commas()} of {pieces.size.with_noun("piece", "pieces")}"
}

view PatternFields() {
  fn set_pattern(along: Repeat, across: Repeat, is_half_drop: Bool) {
    job.change(plan => plan.set_pattern(Pattern(along, across, is_half_drop)))
  }

  live pattern = job.plan.pattern

  <div class="fields">
    <LengthField
      label="Repeat along"
      dimension={:repeat}
      length={@pattern.along}
      on.set={set_pattern(value, @pattern.across, @pattern.is_half_drop)}
    />
    <LengthField
      label="Repeat across"
      dimension={:repeat}
      length={@pattern.across}
      on.set={set_pattern(@pattern.along, value, @pattern.is_half_drop)}
    />
  </div>
  <div class="fields switches">
    <label>
      <input
        type="checkbox"
        checked={@pattern.is_half_drop}
        on.change={set_pattern(@pattern.along, @pattern.across, checked)}
      />
      "Half drop"
    </label>
    <label>
      <input
        type="checkbox"
        checked={job.plan.matches_under_doors}
        on.change={job.change(plan => plan.matches_under_doors = checked)}
      />
      "Match under doors"
    </label>
  </div>
}
