// The shop's drawing of the flat blank, with a line to mark for each bend.
import ../rules/inches { Inches, to_float }
import ../rules/job_sheet { PlateLayout }
import ../rules/layout { Layout }
import ./letters { PlateFlange, letter, plate_rectangle }
import ./wording

const left = 40.0
const width = 490.0

// Every flange gets this much of the width, so that the narrowest has room for its labels.
const least_band = 52.0
const tab_band = 64.0

pub view BlankDrawing(layout: Layout, length: Str) {
  edges = band_edges(layout)

  <svg
    class="blank"
    viewBox="0 0 600 320"
    role="img"
    aria-label="The flat blank and its bend lines"
  >
    <rect x={left} y="60" width={width} height="190"/>
    for i in 0..layout.flanges.size {
      <text class="letter" x={(edges[i] + edges[i + 1]) / 2.0} y="92">{letter(i)}</text>
    }
    <text x={left} y="44">"0"</text>
    for i, line in layout.bends key i {
      <g class="bend" transform="translate({edges[i + 1]} 0)">
        mark_y = if i % 2 == 0 { 44 } else { 24 }
        <path class="fold" d="M0,{mark_y + 5} V250"/>
        <text y={mark_y}>{line.mark}</text>
        <text transform="translate(-8 175) rotate(-90)">{wording.fold(line.bend)}</text>
      </g>
    }
    <Overall across={layout.blank_length} along={length}/>
  </svg>
}

pub view PlateBlankDrawing(plate: PlateLayout) {
  line = plate.tab_bend()
  fold = wording.fold(line.bend)
  (first, last, middle) = (left + tab_band, left + width - tab_band, left + width / 2.0)

  <svg
    class="blank"
    viewBox="0 0 600 320"
    role="img"
    aria-label="The plate's flat blank, with its bend lines and its two notched corners"
  >
    <path class="notched" d="M{left},250 V124 H{first} V60 H{last} V124 h{tab_band} V250 Z"/>
    <path class="fold" d="M{first},250 V124 H{last} V250"/>
    for tab in [PlateFlange.first_tab, :last_tab] {
      x = (if tab == :first_tab { left } else { last }) + tab_band / 2.0
      <text class="letter" x={x - 10.0} y="194">{tab.letter()}</text>
      <text x={x} y="114">{line.mark}</text>
      <text transform="translate({x + 23.0} 187) rotate(-90)">{fold}</text>
    }
    <text class="letter" x={middle} y="88">{PlateFlange.third_tab.letter()}</text>
    <text transform="translate({first + 20.0} 92) rotate(-90)">{line.mark}</text>
    <text x={middle} y="114">{fold}</text>
    <text class="letter" x={middle} y="194">{plate_rectangle()}</text>
    <Overall across={plate.across.blank_length} along="{plate.down.blank_length}"/>
  </svg>
}

view Overall(across: Inches, along: Str) {
  <path class="dimension" d="M{left},255 v22 m0,-6 h{width} m0,6 v-22"/>
  <text class="size" x={left + width / 2.0} y="294">"{across} flat"</text>
  <path class="dimension" d="M{left + width + 5.0},60 h22 m-6,0 v190 m6,0 h-22"/>
  <text class="size" transform="translate(574 155) rotate(-90)">{along}</text>
}

// Where the blank's first edge, each of its bends and its last edge are drawn.
fn band_edges(layout: Layout) -> List<F64> {
  var marks: List<Inches> = [0]
  marks.append(layout.bends.map(line => line.mark))
  marks.push(layout.blank_length)

  scale = (width - least_band * F64(layout.flanges.size)) / to_float(layout.blank_length)
  List.filled_by(marks.size, i => left + least_band * F64(i) + to_float(marks[i]) * scale)
}
