// Shows what the job would take with the selected seam in other places, and moves it to the best.
import ../editing/seam_edits
import ../editing/spots { Goal, Spot, Survey, best }
import ../rules/geometry { Axis, Span }
import ../state/job

const chart_width = 300.0
const chart_height = 46.0
const shortest_bar = 10.0

pub view SpotChart(pin: Size) {
  live survey = Survey.of(job.saved_plan, pin)
  var found: List<Spot> = []
  var is_ready = false

  // Each spot is a whole estimate, so the page is given a turn between them.
  task try_places {
    restart on @survey

    @is_ready = false
    started = copy (@survey else return)
    var tried = List<Spot>()
    for at in started.places() {
      await sleep(1ms)
      tried.push(started.spot(at))
    }

    (@found, @is_ready) = (tried, true)
  }

  fn move_to(at: Int) {
    job.change(plan => seam_edits.move_seam_to(edit plan, pin, at))
  }

  leeway = @survey?.leeway else return
  placed = job.plan.pins.get(pin) else return
  current = Spot.of(job.estimate, placed.at.across(placed.axis))

  <div class="spots" aria-busy={not @is_ready}>
    <Bars
      spots={@found}
      leeway={leeway}
      current={current}
      on.pick={if @is_ready { move_to(value) }}
    />
    <Ends axis={placed.axis}/>
    <div class="fields">
      for goal in Goal.all {
        target = best(goal, current, @found)
        <button
          data-goal={goal.name}
          disabled={not @is_ready or target == current}
          on.click={move_to(target.at)}
        >
          {goal.label}
          <small>
            if not @is_ready {
              "Looking…"
            } else if target == current {
              "It's there now"
            } else {
              "{job.length_text(target.length)} to order\n{job.length_text(target.busy_length)} in traffic"
            }
          </small>
        </button>
      }
    </div>
  </div>
}

view Bars(spots: [Spot], leeway: Span, current: Spot, on.pick: Int) {
  fn x_of(at: Int) -> F64 { F64(at - leeway.from) * chart_width / F64(leeway.length()) }

  fn pick(event: PointerEvent) {
    x = event.x * chart_width / event.width
    nearest = spots.min_by(spot => (x_of(spot.at) - x).abs().to_int_clamped(0, 1000)) else return
    on.pick(nearest.at)
  }

  lengths = spots.map(spot => spot.length)
  (least, most) = (lengths.min() else 0, lengths.max() else 0)
  least_busy = spots.map(spot => spot.busy_length).min() else 0

  // From a keyboard, the arrow keys and the field above do what a click does here.
  <div role="presentation" on.click={pick(event)}>
    <svg
      viewBox="0 0 {chart_width} {chart_height}"
      role="img"
      aria-label="With this seam elsewhere, the job takes from {job.length_text(least)} to {job.length_text(most)}"
    >
      for spot in spots key spot.at {
        share = F64(spot.length - least) / F64(max(most - least, 1))
        height = shortest_bar + share * (chart_height - shortest_bar - 6.0)
        <rect
          class="bar"
          class.walked={spot.busy_length > least_busy}
          data-at={spot.at}
          x={x_of(spot.at) - 3.0}
          y={chart_height - height}
          width="6"
          height={height}
          rx="1.5"
        >
          <title>"{job.length_text(spot.length)} to order"</title>
        </rect>
      }
      if leeway.surrounds(current.at) {
        <path class="now" d="M{x_of(current.at) - 4.0} 0h8l-4 5zm4 0V{chart_height}"/>
      }
    </svg>
  </div>
}

view Ends(axis: Axis) {
  <p class="ends">
    <span>
      if axis == :vertical { "West" } else { "North" }
    </span>
    <span>"Taller takes more roll. " <b>"Red"</b> " adds traffic."</span>
    <span>
      if axis == :vertical { "East" } else { "South" }
    </span>
  </p>
}
