// The roll diagram, which shows where each piece is cut from.
import page
import ../rules/geometry { Point, Span }
import ../state/job
import ./shapes { At, Motif, PilePattern, color_of, rects_path }

// These are in pixels. A long roll scrolls once it would be narrower than `least_height`.
const least_height = 90.0
const most_height = 140.0
const ruler_height = 24.0
const margin = 14.0
const core_width = 26.0

// On paper, a roll is broken into rows that are this many times its width, to keep it readable.
const row_proportion = 8

// A roll that would need more rows is miles long. Its rows and its ruler's marks are made this many
// times coarser, or there would be too many to draw.
const most_rows = 1000

live coarseness =
  max(job.estimate.length().ceil_div(most_rows * row_proportion * job.plan.roll_width), 1)

pub view RollDiagram() {
  var room = 880.0

  task measure {
    await page.watch_rect("#roll-room", box => if box is some(found) and found.width > 0.0 {
      @room = found.width
    })
  }

  live roll = job.estimate.cutting.roll
  live pixel = (F64(@roll.length) / max(@room - 3.0 * margin - core_width, 1.0)).clamp(
    F64(@roll.width) / most_height,
    F64(@roll.width) / least_height,
  )
  live row_length = @coarseness * row_proportion * @roll.width
  live row_count = @roll.length.ceil_div(@row_length)

  <section class="panel roll">
    <header>
      <h2>"Roll diagram"</h2>
      <p class="muted">"The pile points right, and the pale parts are trim and risers."</p>
    </header>
    <div id="roll-room">
      if @roll.length == 0 {
        <p class="empty">"Draw a room, and its pieces will be laid out here."</p>
      } else {
        <Fills pixel={@pixel}/>
        <Stretch
          id="roll"
          class.screen-only={@row_count > 1}
          span={Span { from: 0, to: @roll.length }}
          pixel={@pixel}
          aria-label="{@roll.shapes.size.with_noun("piece", "pieces")} on {job.length_text(@roll.length)} of roll"
        />
      }
      if @row_count > 1 {
        for row in 0..@row_count {
          <Stretch
            class="printed-row"
            span={Span { from: row * @row_length, to: (row + 1) * @row_length }}
            pixel={F64(@coarseness * @roll.width) / least_height}
            aria-label="The roll from {job.length_text(row * @row_length)}"
          />
        }
      }
    </div>
  </section>
}

// These have a drawing of their own, since a fill can't be taken from one that's hidden.
view Fills(pixel: F64) {
  <svg class="fills" aria-hidden="true">
    <pattern
      id="hatch"
      width="6"
      height="6"
      patternUnits="userSpaceOnUse"
      patternTransform="scale({pixel}) rotate(45)"
    >
      <path class="hatch" d="M3 0v6"/>
    </pattern>
    <PilePattern id="roll-pile" pile={:east} pixel={pixel}/>
    if not job.plan.pattern.is_plain() {
      <Motif id="roll-motif" pattern={job.plan.pattern} pixel={pixel}/>
    }
    <linearGradient id="rolled">
      <stop offset="0" stop-color="#857659"/>
      <stop offset="0.4" stop-color="#dccfb2"/>
      <stop offset="1" stop-color="#93846a"/>
    </linearGradient>
  </svg>
}

// The roll carries on into the margins, so a name that's at the end of a row is still whole.
view Stretch(span: Span, pixel: F64, ...svg) {
  roll = job.estimate.cutting.roll
  width = F64(span.length()) / pixel + 2.0 * margin + core_width
  height = F64(roll.width) / pixel + ruler_height + margin
  seen = Span { from: max(span.from - roll.width, 0), to: min(span.to + roll.width, roll.length) }

  <svg
    width={width}
    viewBox="{F64(span.from) - margin * pixel} {-ruler_height * pixel} {width * pixel} {height * pixel}"
    role="img"
    ...
  >
    <path
      class="waste"
      fill="url(#hatch)"
      d={rects_path([roll.rect().with_span(:horizontal, seen)])}
    />
    for index in pieces_in(seen) { <Cut index={index} pixel={pixel}/> }
    <Ruler span={span.shared_with(seen)} pixel={pixel}/>
    if seen.to == roll.length { <Core pixel={pixel}/> }
  </svg>
}

fn pieces_in(span: Span) -> List<Size> {
  var pieces = List<Size>()
  for index, shape in job.estimate.cutting.roll.shapes {
    if shape.bounds.along(:horizontal).overlaps(span) { pieces.push(index) }
  }

  pieces
}

view Cut(index: Size, pixel: F64) {
  piece = job.estimate.cutting.pieces.get(index) else return
  label = job.estimate.labels[index]
  floor = rects_path(piece.region.patches.map(patch => piece.on_roll(patch.rect)))
  carpet = job.estimate.cutting.roll.shapes[index].rects
  widest = carpet.max_by(rect => rect.area()) else return

  <g
    class="cut carpet-{color_of(label)}"
    class.lit={job.lit_piece == index}
    data-cut={label.name}
    on.pointerenter={job.light(index)}
    on.pointerleave={if not event.touch { job.light(none) }}
  >
    <title>"{label.name}: {label.place}"</title>
    <path class="trim" d={rects_path(carpet)}/>
    <path class="kept" d={floor}/>
    <path fill="url(#roll-pile)" d={floor}/>
    if not job.plan.pattern.is_plain() {
      <path class="patterned" fill="url(#roll-motif)" d={rects_path(carpet)}/>
    }
    <At point={widest.middle()} pixel={pixel}>
      // A name runs along a narrow piece.
      is_upright =
        F64(widest.width()) / pixel > 9.0 * F64(label.name.size) or widest.width() > widest.height()
      <text class.small={label.is_step} transform="rotate({if is_upright { 0 } else { -90 }})">
        {label.name}
      </text>
    </At>
  </g>
}

view Ruler(span: Span, pixel: F64) {
  mark = @coarseness * job.plan.units.usual().mark
  marks_per_number = [2, 4, 10, 20].first_where(count => F64(count * mark) / pixel >= 44.0) else 40
  first = span.from.ceil_div(mark)
  marks = List.filled_by(span.to / mark + 1 - first, count => first + count)
  ticks = marks.map(at => {
    "M{at * mark} 0v{if at % marks_per_number == 0 { -8.0 * pixel } else { -4.0 * pixel }}"
  })

  <g class="ruler">
    <path d={ticks.join("")}/>
    for at in marks.filter(at => at > 0 and at % marks_per_number == 0) {
      <At point={Point { x: at * mark, y: 0 }} pixel={pixel}>
        <text y="-15">{job.length_text(at * mark)}</text>
      </At>
    }
  </g>
}

// The rest of the carpet, still rolled up.
view Core(pixel: F64) {
  height = F64(job.plan.roll_width) / pixel
  radius = core_width / 2.0

  <At class="core" point={Point { x: job.estimate.length(), y: 0 }} pixel={pixel}>
    <path fill="url(#rolled)" d="M0 0a{radius} 5 0 0 1 {core_width} 0V{height}H0Z"/>
    for ring in [1.0, 0.66, 0.33] key ring.to_fixed(2) {
      <ellipse cx={radius} cy={height} rx={radius * ring} ry={7.0 * ring}/>
    }
  </At>
}
