// The measurements of whatever is selected.
import icons { Icon }
import unicode
import ../editing/area_edits
import ../editing/seam_edits { Tape }
import ../rules/geometry { Direction }
import ../rules/parts { Area, Flight, Name, StepCount, max_steps }
import ../rules/runs
import ../state/job
import ./length_field { LengthField }
import ./spot_chart { SpotChart }

pub view Inspector() {
  match job.selection {
    some(:area(index)) => <AreaPanel key={index} index={index}/>
    some(:pin(index)) => <SeamPanel key={index} index={index}/>
    some(:walkway(_)) => <WalkwayPanel/>
    none => {}
  }
}

view Panel(title: Str, children: view()) {
  <section class="panel inspector screen-only" aria-label="Selection">
    <header>
      <h2>{title}</h2>
      <button class="ghost small" on.click={job.remove_selection()}>
        <Icon name={icons.trash_2}/>"Remove"
      </button>
    </header>
    children()
  </section>
}

view AreaPanel(index: Size) {
  fn rename(typed: Str) {
    name = Name.of(unicode.trim(typed)) else return job.refuse(:no_name)
    job.change(plan => plan.replace_area(index, Area { ..plan.areas[index], name }))
  }

  area = job.plan.areas.get(index) else return

  <Panel title={area.name}>
    <label>
      "Name" <input autocomplete="off" maxlength="30" value={area.name} on.change={rename(value)}/>
    </label>
    <div class="fields">
      for (label, side) in [("West to east", Direction.east), ("North to south", :south)] key side {
        <LengthField
          label={label}
          dimension={:side}
          length={area.rect.along(side.axis).length()}
          on.set={job.change(plan => area_edits.set_length(edit plan, index, side, value))}
        />
      }
    </div>
    if area.flight() is some(flight) {
      <FlightFields
        flight={flight}
        on.set={job.change(plan => area_edits.set_flight(edit plan, index, value))}
      />
    }
    if area.kind != :doorway {
      <PileField pile={area.pile} on.set={job.set_area_pile(index, value)}/>
    }
  </Panel>
}

view PileField(pile: Direction?, on.set: Direction?) {
  <label>
    "Pile"
    <select value={pile} on.change={on.set(value)}>
      <option value="">"As the plan"</option>
      for direction in [Direction.north, :south, :east, :west] {
        <option value={direction.name}>{direction.label}</option>
      }
    </select>
  </label>
}

view FlightFields(flight: Flight, on.set: Flight) {
  <div class="fields">
    <label>
      "Steps"
      <select
        value={Int(flight.steps)}
        on.change={on.set(Flight { ..flight, steps: StepCount.of(value) else return })}
      >
        for count in 1..=max_steps { <option value={count}>"{count}"</option> }
      </select>
    </label>
    <LengthField
      label="Riser"
      dimension={:riser}
      length={flight.riser}
      on.set={on.set(Flight { ..flight, riser: value })}
    />
    <label>
      "Down to"
      <select value={flight.down} on.change={on.set(Flight { ..flight, down: value })}>
        for direction in Direction.all {
          <option value={direction.name}>{direction.label}</option>
        }
      </select>
    </label>
  </div>
}

view SeamPanel(index: Size) {
  if index >= job.plan.pins.size { return }

  <Panel title={job.estimate.title_of(index)}>
    if Tape.of(job.plan, index) is some(tape) {
      side = if tape.stretch.axis == :vertical { "west" } else { "north" }
      <LengthField
        label="From the {side} side of “{tape.area.name}”"
        dimension={:distance(tape.span().length())}
        length={tape.distance()}
        on.set={job.change(plan => seam_edits.set_distance(edit plan, index, value))}
      />
    }
    if job.estimate.seam_of(index) is some(laid) and runs.is_under_a_door(job.plan, laid.line) {
      <p class="muted">
        "This one sits under a door. Remove it to run one piece through the doorway."
      </p>
    } else {
      <SpotChart pin={index}/>
    }
  </Panel>
}

view WalkwayPanel() {
  <Panel title="Walkway">
    <p class="muted">
      "It's {job.length_text(job.plan.units.usual().walkway)} wide. Drag its middle to move it, or an end to bend the route. "
      "The arrows move it too, and with Alt they move just the end that it was drawn to."
    </p>
  </Panel>
}
