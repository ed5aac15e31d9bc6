// The parts of the picture that are only there to be cheerful.
import ../rules/questions { Place, Purpose }
import ./point { Point }
import ./scene

pub view Backdrop(place: Place?, light: Point) {
  <rect class="air" class.indoors={place == :indoors} width={scene.width} height={scene.height}/>
  if place == :outdoors {
    for column in 0..14 {
      <path class="rain" d="M{column * 52},{-(column * 37 % 70)} l-110,560"/>
    }
  }
  <g transform="translate({light.x} {light.y})">
    if place == :indoors { <Bulb/> } else { <Sun/> }
  </g>
  if place != :indoors {
    <path
      class="cloud"
      d="M{light.x + 8.0},{light.y + 36.0} a15,15 0 0 1 2,-30 a22,22 0 0 1 42,-6 a18,18 0 0 1 12,36 Z"
    />
  }
}

view Sun() {
  <circle class="rays" r="33" pathLength="120"/>
  <circle class="glow" r="21"/>
}

view Bulb() {
  <rect class="socket" x="-8" y="10" width="16" height="18" rx="4"/>
  <circle class="glow" cy="-4" r="20"/>
}

// Bricks for a wall, timber for a recess, and polka dots for a corner.
pub view Texture(purpose: Purpose) {
  <pattern id="texture-{purpose.name}" width="80" height="60" patternUnits="userSpaceOnUse">
    match purpose {
      :cap => {
        <rect width="80" height="60" fill="#ff9478"/>
        <path d="M0,1.5 h80 M0,31.5 h80 M20,0 v30 M60,30 v30" stroke="#ffe0d1" stroke-width="3"/>
      }
      :liner => {
        <rect width="80" height="60" fill="#f0bd7c"/>
        <path
          d="M0,14 q20,-8 40,0 t40,0 M0,44 q20,6 40,0 t40,0"
          fill="none"
          stroke="#dda35a"
          stroke-width="2.5"
        />
      }
      :guard => {
        <rect width="80" height="60" fill="#8edcb4"/>
        <circle cx="20" cy="15" r="6" fill="#bdf0d5"/>
        <circle cx="60" cy="45" r="6" fill="#bdf0d5"/>
      }
    }
  </pattern>
}

pub table texture_fill(purpose: Purpose) -> Literal {
  :cap   => "url(#texture-cap)"
  :liner => "url(#texture-liner)"
  :guard => "url(#texture-guard)"
}

pub view Smile(at: Point, is_worried: Bool) {
  <g transform="translate({at.x} {at.y})">
    for side in [-1, 1] {
      <ellipse class="cheek" cx={side * 40} cy="14" rx="10" ry="7"/>
      <circle class="eye" cx={side * 22} cy="-10" r="12"/>
      <circle class="pupil" cx={side * 21} cy="-13" r="6"/>
    }
    <path class="mouth" d={if is_worried { "M-14,25 Q0,11 14,25" } else { "M-20,13 Q0,37 20,13" }}/>
  </g>
}
