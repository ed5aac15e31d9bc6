// A stretch of tape measure with a pointer on it, for the customer to compare with their own.
import ../rules/inches { Length, sixteenth, to_float }

const pixels_per_inch = 96.0

pub view Tape(reading: Length) {
  nearest = reading.units / sixteenth.units

  // The pointer stays at zero, and the tape slides under it.
  <svg class="tape" viewBox="-120 0 240 30" preserveAspectRatio="xMidYMin slice" aria-hidden="true">
    for mark in max(0, nearest - 22)..=nearest + 22 {
      x = (F64(mark) / 16.0 - to_float(reading)) * pixels_per_inch
      <path class="mark" d="M{x.to_fixed(1)},0 v{mark_height(mark)}"/>
      if mark % 16 == 0 { <text x={x} y="27">{mark / 16}</text> }
    }
    <path class="pointer" d="M0,0 V16 M-4,0 L0,6 L4,0 Z"/>
  </svg>
}

fn mark_height(sixteenths: Int) -> Int {
  4 + 3 * [2, 4, 8, 16].count(step => sixteenths % step == 0)
}
