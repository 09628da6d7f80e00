// The roll diagram, which shows where each piece is cut from.
import page
import ../rules/geometry { Point }
import ../state/job
import ./shapes { At, PilePattern, color_of, rects_path }

// These are in pixels. A long roll scrolls once it would be narrower than `least_height`.
const least_height = 90.0
const most_height = 140.0
const ruler_height = 24.0
const margin = 14.0
const core_width = 26.0

pub view RollDiagram() {
  var room = 880.0

  task measure {
    await page.watch_rect("#roll-room", box => if box is some(found) and found.width > 0.0 {
      @room = found.width
    })
  }

  live roll = job.estimate.cutting.roll
  live pixel = (F64(@roll.length) / max(@room - 3.0 * margin - core_width, 1.0)).clamp(
    F64(@roll.width) / most_height,
    F64(@roll.width) / least_height,
  )
  live width = F64(@roll.length) / @pixel + 2.0 * margin + core_width
  live height = F64(@roll.width) / @pixel + ruler_height + margin

  <section class="panel roll">
    <header>
      <h2>"Roll diagram"</h2>
      <p class="muted">"The pile points right, and the pale parts are trim and risers."</p>
    </header>
    <div id="roll-room">
      if @roll.length == 0 {
        <p class="empty">"Draw a room, and its pieces will be laid out here."</p>
      } else {
        <svg
          id="roll"
          width={@width}
          viewBox="{-margin * @pixel} {-ruler_height * @pixel} {@width * @pixel} {@height * @pixel}"
          role="img"
          aria-label="{@roll.shapes.size.with_noun("piece", "pieces")} on {job.length_text(@roll.length)} of roll"
        >
          <Waste pixel={@pixel}/>
          <PilePattern id="roll-pile" pile={:east} pixel={@pixel}/>
          for index in 0..@roll.shapes.size { <Cut index={index} pixel={@pixel}/> }
          <Ruler pixel={@pixel}/>
          <Core pixel={@pixel}/>
        </svg>
      }
    </div>
  </section>
}

view Waste(pixel: F64) {
  <pattern
    id="hatch"
    width="6"
    height="6"
    patternUnits="userSpaceOnUse"
    patternTransform="scale({pixel}) rotate(45)"
  >
    <path class="hatch" d="M3 0v6"/>
  </pattern>
  <path class="waste" fill="url(#hatch)" d={rects_path([job.estimate.cutting.roll.rect()])}/>
}

view Cut(index: Size, pixel: F64) {
  piece = job.estimate.cutting.pieces.get(index) else return
  label = job.estimate.labels[index]
  floor = rects_path(piece.region.patches.map(patch => piece.on_roll(patch.rect)))
  carpet = job.estimate.cutting.roll.shapes[index].rects
  widest = carpet.max_by(rect => rect.area()) else return

  <g
    class="cut carpet-{color_of(label)}"
    class.lit={job.lit_piece == index}
    data-cut={label.name}
    on.pointerenter={job.light(index)}
    on.pointerleave={if not event.touch { job.light(none) }}
  >
    <title>"{label.name}: {label.place}"</title>
    <path class="trim" d={rects_path(carpet)}/>
    <path class="kept" d={floor}/>
    <path fill="url(#roll-pile)" d={floor}/>
    <At point={widest.middle()} pixel={pixel}>
      // A name runs along a narrow piece.
      is_upright =
        F64(widest.width()) / pixel > 9.0 * F64(label.name.size) or widest.width() > widest.height()
      <text class.small={label.is_step} transform="rotate({if is_upright { 0 } else { -90 }})">
        {label.name}
      </text>
    </At>
  </g>
}

view Ruler(pixel: F64) {
  mark = job.plan.units.usual().mark
  length = job.estimate.length()
  marks_per_number = [2, 4, 10, 20].first_where(marks => F64(marks * mark) / pixel >= 44.0) else 40
  ticks = List.filled_by(length / mark + 1, at => {
    "M{at * mark} 0v{if at % marks_per_number == 0 { -8.0 * pixel } else { -4.0 * pixel }}"
  })

  <g class="ruler">
    <path d={ticks.join("")}/>
    for at in 1..=length / (mark * marks_per_number) {
      distance = at * mark * marks_per_number
      <At point={Point { x: distance, y: 0 }} pixel={pixel}>
        <text y="-15">{job.length_text(distance)}</text>
      </At>
    }
  </g>
}

// The rest of the carpet, still rolled up.
view Core(pixel: F64) {
  height = F64(job.plan.roll_width) / pixel
  radius = core_width / 2.0

  <At class="core" point={Point { x: job.estimate.length(), y: 0 }} pixel={pixel}>
    <linearGradient id="rolled">
      <stop offset="0" stop-color="#857659"/>
      <stop offset="0.4" stop-color="#dccfb2"/>
      <stop offset="1" stop-color="#93846a"/>
    </linearGradient>
    <path fill="url(#rolled)" d="M0 0a{radius} 5 0 0 1 {core_width} 0V{height}H0Z"/>
    for ring in [1.0, 0.66, 0.33] key ring.to_fixed(2) {
      <ellipse cx={radius} cy={height} rx={radius * ring} ry={7.0 * ring}/>
    }
  </At>
}
