// The seams that cross heavy traffic, and anything else that's worth a look.
import icons { Icon }
import ../editing/seam_handles { SeamHandle }
import ../rules/advice { Advice, advise }
import ../rules/estimate { Crossing }
import ../rules/plan { Part }
import ../state/job
import ../state/pointer

pub view Traffic() {
  crossings = job.estimate.crossings

  <section class="panel traffic">
    <header>
      <h2>"Seams in heavy traffic"</h2>
      if not crossings.is_empty() {
        <p id="busy-total" class="muted">"{job.length_text(job.estimate.busy_length())} in all"</p>
      }
    </header>
    if job.plan.walkways.is_empty() {
      <p class="muted">
        "Mark the busy routes with the Walkway tool, to see which seams get walked on."
      </p>
    } else if crossings.is_empty() {
      <p class="clear"><Icon name={icons.circle_check}/>"No seam crosses a walkway."</p>
    } else {
      <ul>
        for index, crossing in crossings key index { <CrossingRow crossing={crossing}/> }
      </ul>
    }
  </section>
}

view CrossingRow(crossing: Crossing) {
  fn choose(chosen: SeamHandle) {
    pointer.choose(:select)
    pointer.select_seam(chosen, crossing.stretches[0].middle())
  }

  area = job.plan.areas.get(crossing.area) else return
  handle = SeamHandle.of(job.plan, crossing.seam) else return

  <li>
    <button
      class="plain crossing"
      class.mild={crossing.is_under_a_door}
      aria-pressed={handle.is_selected(job.selection)}
      on.click={choose(handle)}
    >
      <b>{job.estimate.name_of(crossing.seam)}</b>
      <span class="where">{area.name}</span>
      <span class="number">{job.length_text(crossing.length())}</span>
    </button>
  </li>
}

pub view Warnings() {
  live warnings = advise(job.plan, job.estimate)

  if @warnings.is_empty() { return }
  <section class="panel warnings">
    <h2>"Worth a look"</h2>
    <ul>
      for index, warning in @warnings key index {
        <li>
          <Icon name={icons.triangle_alert}/>
          <span>
            {describe(warning)}
            if part_for(warning) is some(part) {
              " "
              <button class="link screen-only" on.click={job.select(part)}>"Show"</button>
            }
          </span>
        </li>
      }
    </ul>
  </section>
}

fn describe(warning: Advice) -> Text {
  match warning {
    :stairs_against_pile(area, down) => {
      "The pile doesn't run down “{job.plan.areas[area].name}”, so it will wear sooner there. That would take pile running {down.name}."
    }
    :sliver(piece, width) => {
      "Piece {job.estimate.labels[piece].name} is only {job.length_text(width)} wide, which is hard to seam."
    }
    :unused_seam(_) => "A seam divides nothing, so it won't be cut."
    :loose_doorway(_) => "A doorway doesn't join two rooms."
  }
}

fn part_for(warning: Advice) -> Part? {
  match warning {
    :stairs_against_pile(area, _) | :loose_doorway(area) => :area(area)
    :unused_seam(pin) => :pin(pin)
    :sliver(_, _) => none
  }
}
