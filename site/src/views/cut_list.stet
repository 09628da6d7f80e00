// The list that's taken to the cutting floor.
import fields
import extra/data_table
import ../rules/geometry { Point }
import ../rules/outline { outline_of }
import ../state/job
import ./shapes { color_of }

// The list is always on one page, since a printout has no way to turn to the next.
const rows_a_page = 0xffff_ffff

// `spared` names the pieces that cutting out this one's rectangle would ruin. `own_pile` is empty
// if it runs the plan's way.
data Cut {
  piece: Int,
  place: Text,
  own_pile: Text,
  width: Int,
  length: Int,
  start: Int,
  across: Int,
  source: Text,
  spared: Text,
}

Cut is fields.Fields

fn cut_for(piece: Size) -> Cut {
  (cut, labels) = (job.estimate.cut(piece), job.estimate.labels)
  pile = job.estimate.cutting.pieces[piece].pile
  source = if job.estimate.leftover_of(piece) is some(host) {
    "Leftover of {labels[host].name}"
  } else {
    "New length"
  }

  Cut {
    piece,
    place: labels[piece].place,
    own_pile: if pile == job.plan.pile { "" } else { pile.name },
    width: cut.height(),
    length: cut.width(),
    start: cut.left,
    across: cut.top,
    source,
    spared: job.estimate.pieces_within(piece).map(other => labels[other].name).join(", "),
  }
}

pub view CutList() {
  var query = data_table.Query { page_size: rows_a_page }
  live cuts = List.filled_by(job.estimate.labels.size, piece => cut_for(piece))
  live columns = [
    data_table.column("piece", "Piece"),
    data_table.column("place", "Goes in"),
    data_table.column("width", "Width", numeric: true),
    data_table.column("length", "Length", numeric: true),
    data_table.column("start", "Starts at", numeric: true),
    data_table.column("across", "Across", numeric: true),
    data_table.column("source", "Cut from"),
  ]
  live table =
    data_table.table(@cuts, cut => "{cut.piece}", @columns, @query, on.query: @query = value)

  <section class="panel cut-list">
    <header>
      <h2>"Cut list"</h2>
      if not @cuts.is_empty() {
        <p class="muted">
          "{@cuts.size.with_noun("piece", "pieces")}, {job.estimate.leftover_count()} from leftovers. "
          "Sizes are overall, with trim and risers, and the length runs with the pile. "
          "Places are measured along the roll, and across it from its top edge in the diagram."
        </p>
      }
    </header>
    if not job.plan.pattern.is_plain() { <PatternNote/> }
    <data_table.Table table={@table} label="Cut list" empty="There's nothing to cut yet.">
      view row(index, row) {
        <data_table.TableRow
          table={@table}
          index={index}
          row={row}
          cell={CutCell}
          class.lit={job.lit_piece == row.record.piece}
          on.pointerenter={job.light(Size.of(row.record.piece))}
          on.pointerleave={job.light(none)}
        />
      }
    </data_table.Table>
  </section>
}

view PatternNote() {
  fn repeat_text(repeat: Int) -> Text {
    if repeat == 0 { "no repeat" } else { "a repeat of {job.length_text(repeat)}" }
  }

  pattern = job.plan.pattern

  <p id="cut-pattern">
    <strong>
      if pattern.is_half_drop { "Half drop" } else { "Straight match" }
    </strong>
    ", with {repeat_text(pattern.along)} along the roll and {repeat_text(pattern.across)} across it."
    if not job.plan.matches_under_doors { " Seams drawn under doors needn't match." }
  </p>
}

view CutCell(cut: Cut, field: Text) {
  label = job.estimate.labels.get(cut.piece) else return

  match field {
    "piece" => <span class="swatch carpet-{color_of(label)}">{label.name}</span>
    "place" => {
      "{cut.place}"
      if not cut.own_pile.is_empty() { <p class="own-pile">"Pile runs {cut.own_pile}"</p> }
    }
    "width" => "{job.length_text(cut.width)}"
    "length" => "{job.length_text(cut.length)}"
    "start" => "{job.length_text(cut.start)}"
    "across" => "{job.length_text(cut.across)}"
    else => {
      "{cut.source}"
      if not cut.spared.is_empty() { <CutToShape cut={cut}/> }
    }
  }
}

view CutToShape(cut: Cut) {
  shape = job.estimate.cutting.roll.shapes.get(cut.piece) else return
  outline = outline_of(shape.rects)

  <div class="to-shape">
    <p><strong>"Cut to shape"</strong>" to spare {cut.spared}."</p>
    <Corners title="Corners (along, across):" corners={outline.corners}/>
    for index, hole in outline.holes key index { <Corners title="Round a hole:" corners={hole}/> }
  </div>
}

view Corners(title: Str, corners: [Point]) {
  <p>
    {title}
    for index, corner in corners key index {
      " " <span class="corner">"({job.length_text(corner.x)}, {job.length_text(corner.y)})"</span>
    }
  </p>
}
