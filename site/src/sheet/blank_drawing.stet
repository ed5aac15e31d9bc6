// The shop's drawing of the flat blank, with a line to mark for each bend.
import ../rules/inches { Inches, to_float }
import ../rules/layout { Layout }
import ./wording { letter }

const left = 40.0
const width = 490.0

// Every flange gets this much of the width, so that the narrowest has room for its labels.
const least_band = 52.0

pub view BlankDrawing(layout: Layout, length: Inches) {
  edges = band_edges(layout)

  <svg
    class="blank"
    viewBox="0 0 600 320"
    role="img"
    aria-label="The flat blank and its bend lines"
  >
    <rect x={left} y="60" width={width} height="190"/>
    for i in 0..layout.flanges.size {
      <text class="letter" x={(edges[i] + edges[i + 1]) / 2.0} y="92">{letter(i)}</text>
    }
    <text x={left} y="44">"0"</text>
    for i, line in layout.bends key i {
      <g class="bend" transform="translate({edges[i + 1]} 0)">
        mark_y = if i % 2 == 0 { 44 } else { 24 }
        <path class="fold" d="M0,{mark_y + 5} V250"/>
        <text y={mark_y}>{line.mark}</text>
        <text transform="translate(-8 175) rotate(-90)">{wording.fold(line.bend)}</text>
      </g>
    }
    <path class="dimension" d="M{left},255 v22 m0,-6 h{width} m0,6 v-22"/>
    <text class="size" x={left + width / 2.0} y="294">"{layout.blank_length} flat"</text>
    <path class="dimension" d="M{left + width + 5.0},60 h22 m-6,0 v190 m6,0 h-22"/>
    <text class="size" transform="translate(574 155) rotate(-90)">{length}</text>
  </svg>
}

// Where the blank's first edge, each of its bends and its last edge are drawn.
fn band_edges(layout: Layout) -> List<F64> {
  var marks: List<Inches> = [0]
  marks.append(layout.bends.map(line => line.mark))
  marks.push(layout.blank_length)

  scale = (width - least_band * F64(layout.flanges.size)) / to_float(layout.blank_length)
  List.filled_by(marks.size, i => left + least_band * F64(i) + to_float(marks[i]) * scale)
}
