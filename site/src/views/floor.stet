// The floor plan, from the paper up.
import ../rules/cutting { Piece }
import ../rules/geometry { Direction, Point }
import ../rules/labels { Label, largest_patch }
import ../rules/parts { Area, sheet }
import ../rules/patches { Region }
import ../rules/stairs
import ../state/camera
import ../state/job
import ./shapes { At, Motif, PilePattern, color_of, leg_path, line_path, rects_path }

pub view Paper() {
  square = job.plan.units.usual().grid

  <pattern id="grid" width={2 * square} height={2 * square} patternUnits="userSpaceOnUse">
    <path
      class="grid minor"
      stroke-width={camera.pixel}
      d="M{square} 0v{2 * square}M0 {square}h{2 * square}"
    />
    <path class="grid" stroke-width={2.0 * camera.pixel} d="M0 {2 * square}V0H{2 * square}"/>
  </pattern>
  <path class="paper" fill="url(#grid)" d={rects_path([sheet])}/>
}

// A wall is drawn round every area, and the carpet then covers it wherever there's floor.
pub view Walls() {
  thickness = job.plan.units.usual().grid
  walled = job.plan.areas.filter(area => area.kind != :doorway)

  <path class="walls" d={rects_path(walled.map(area => area.rect.grown(thickness)))}/>
}

pub view Carpet() {
  <PilePattern id="floor-pile" pile={job.plan.pile} pixel={camera.pixel}/>
  <g class="turned">
    for pile in Direction.all {
      <PilePattern id="turned-{Int(pile)}" pile={pile} pixel={camera.pixel}/>
    }
  </g>

  is_patterned = not job.plan.pattern.is_plain()

  if is_patterned {
    <Motif id="floor-motif" pattern={job.plan.pattern} pixel={camera.pixel}/>
  }
  for index, piece in job.estimate.cutting.pieces key index {
    label = job.estimate.labels[index]
    outline = rects_path(piece.region.patches.map(patch => patch.rect))
    <g
      class="piece carpet-{color_of(label)}"
      class.lit={job.lit_piece == index}
      data-piece={label.name}
    >
      <path class="carpet" d={outline}/>
      if piece.pile == job.plan.pile {
        <path class="pile" fill="url(#floor-pile)" d={outline}/>
      } else {
        <path class="pile" fill="url(#turned-{Int(piece.pile)})" d={outline}/>
      }
      if is_patterned { <PiecePattern piece={piece}/> }
    </g>
  }
  <path class="tucks" d={job.plan.areas.flat_map(stairs.tucks).map(line_path).join("")}/>
}

// The piece is drawn where it lies on the roll, and then carried to the floor with its pattern. So
// the floor shows what the cut list would really give.
view PiecePattern(piece: Piece) {
  turn = (Int(piece.pile) - Int(Direction.east)) * 90

  <path
    class="patterned"
    fill="url(#floor-motif)"
    transform="rotate({turn}) translate({-piece.shift.x} {-piece.shift.y})"
    d={rects_path(piece.region.patches.map(patch => piece.on_roll(patch.rect)))}
  />
}

// The legs are one path, so that they don't darken where they meet.
pub view Walkways() {
  route = job.plan.walkways.map(walkway => leg_path(walkway.from, walkway.to)).join("")

  <path class="walkways" stroke-width={job.plan.units.usual().walkway} d={route}/>
  <path class="footsteps" d={route}/>
}

pub view Names() {
  <g class="names" aria-hidden="true">
    for index, area in job.plan.areas key index { <AreaName area={area}/> }
    for index, piece in job.estimate.cutting.pieces key index {
      <PieceName region={piece.region} label={job.estimate.labels[index]}/>
    }
  </g>
}

// Each line is left out if there isn't room for it.
view AreaName(area: Area) {
  if area.kind is :doorway | :stairs(_) { return }

  (width, height) = (F64(area.rect.width()) / camera.pixel, F64(area.rect.height()) / camera.pixel)
  size = job.plan.units.size_text(area.rect.width(), area.rect.height())

  name_width = 7.0 * F64(area.name.char_count()) + 8.0
  is_clear_of_letter = height >= 60.0 or height >= 24.0 and width / 2.0 > name_width + 12.0

  if width < name_width or not is_clear_of_letter { return }

  <At point={Point { x: area.rect.left, y: area.rect.top }} pixel={camera.pixel}>
    <text class="area-name" x="7" y="16">{area.name}</text>
    if width > 6.0 * F64(size.char_count()) + 8.0 and height > 76.0 {
      <text class="area-size" x="7" y="30">{size}</text>
    }
  </At>
}

view PieceName(region: Region, label: Label) {
  patch = largest_patch(region).rect
  room = F64(min(patch.width(), patch.height())) / camera.pixel

  <At point={patch.middle()} pixel={camera.pixel}>
    if label.is_step {
      if room >= 10.0 { <text class="step-name">{label.name}</text> }
    } else if room >= 12.0 {
      <circle class="letter-disc" r="10"/>
      <text class="letter">{label.name}</text>
    }
  </At>
}
