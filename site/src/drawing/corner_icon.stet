// A small picture of a corner, seen from above, for the customer to match to their own.
import ../rules/pieces { Corner }

pub view CornerIcon(corner: Corner) {
  <svg viewBox="0 0 60 44" width="60" height="44" aria-hidden="true">
    <path d="{wall_line(corner)} V0 H0 Z" fill="#8edcb4"/>
    <path d={wall_line(corner)} fill="none" stroke="currentColor" stroke-width="3"/>
  </svg>
}

table wall_line(corner: Corner) -> Str {
  :outside_square => "M0,10 L30,40 L60,10"
  :outside_wide   => "M0,22 L30,34.4 L60,22"
  :inside_square  => "M0,42 L30,12 L60,42"
  :inside_wide    => "M0,34.4 L30,22 L60,34.4"
}
