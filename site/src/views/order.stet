// What to order.
import ../state/job

pub view Order() {
  live added_by_pattern = job.estimate.added_by_pattern(job.plan)

  (estimate, units) = (job.estimate, job.plan.units)
  (ordered, floor) = (estimate.ordered_area(), estimate.floor_area())

  <section class="panel order">
    <h2>"Length to order"</h2>
    <p class="total">
      <output id="order-length">{job.length_text(estimate.length())}</output> if job.added_length
          != 0 {
        <span id="order-change" class.more={job.added_length > 0}>
          "{job.length_text(job.added_length.abs())} {if job.added_length > 0 { "more" } else { "less" }}"
        </span>
      }
    </p>
    <p id="order-area">
      "{units.area_text(ordered)} off a {job.length_text(job.plan.roll_width)} roll"
    </p>
    if not job.plan.pattern.is_plain() {
      <p id="order-pattern">
        if @added_by_pattern is some(added) { "The pattern adds {job.length_text(added)}." }
      </p>
    }
    if ordered > 0 {
      <dl>
        <div><dt>"Floor"</dt><dd>{units.area_text(floor)}</dd></div>
        <div><dt>"Extra"</dt><dd>"{((ordered - floor) * 100 + floor / 2) / floor}%"</dd></div>
        <div><dt>"Seams"</dt><dd>{job.length_text(estimate.seam_length())}</dd></div>
      </dl>
    }
  </section>
}
