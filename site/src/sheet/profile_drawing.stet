// The shop's drawing of a bent part, with both sizes of every flange.
import ../drawing/point { Point, path_through }
import ../drawing/profile { Face, Profile }
import ../rules/layout { Layout, SizedFlange }
import ./letters { letter }

pub view ProfileDrawing(layout: Layout, label: Str, first_letter: Int = 0) {
  flanges = layout.flanges.map(row => row.flange)
  profile = Profile(flanges, layout.stock, Point(300.0, 160.0), Point(260.0, 130.0))

  <svg class="profile" viewBox="0 0 600 320" role="img" aria-label={label}>
    <path class="outline" d={profile.outline()}/>
    for i, face in profile.faces key i {
      if face.flange.part != :drip {
        <path class="dimension" d={outside_dimension(profile, face)}/>
      }
      <Sizes
        at={label_center(profile, face)}
        name={letter(first_letter + i)}
        row={layout.flanges[i]}
      />
    }
  </svg>
}

view Sizes(at: Point, name: Str, row: SizedFlange) {
  <g transform="translate({at.x} {at.y})">
    <text class="letter" y="-13">{name}</text>
    <text class="inside" y="6">"{row.inside} inside"</text>
    <text class="outside" y="25">"{row.outside} outside"</text>
  </g>
}

// The direction in which a flange has open paper beside it, and how far off its dimension goes.
fn clear_side(profile: Profile, face: Face) -> (Point, F64) {
  flange = face.flange
  is_on_fit_side = match flange.part {
    :floor | :side => true
    :top | :leg | :drip | :lip => false
    :left_wing | :right_wing | :tab => (flange.end else flange.start)?.turn == :away
  }

  if is_on_fit_side { (face.out.times(-1.0), 16.0) } else { (face.out, profile.thickness + 16.0) }
}

fn label_center(profile: Profile, face: Face) -> Point {
  // A drip edge is too small to have its label beside it, so that goes below.
  if face.flange.part == :drip {
    return Point(face.middle().x, max(face.from.y, face.to.y) + 44.0)
  }

  (side, distance) = clear_side(profile, face)
  face.middle().moved(side, distance + side.x.abs() * 72.0 + side.y.abs() * 35.0)
}

// A line that runs between the flange's outside corners, with a leader from each.
fn outside_dimension(profile: Profile, face: Face) -> Text {
  (side, distance) = clear_side(profile, face)
  far = profile.far_corners(face)
  corners = [
    if face.flange.start?.turn == :toward { far.0 } else { face.from },
    if face.flange.end?.turn == :toward { far.1 } else { face.to },
  ]

  ends =
    corners.map(corner => corner.moved(side, distance + face.from.dot(side) - corner.dot(side)))
  leaders = List.filled_by(2, i => path_through([corners[i], ends[i].moved(side, 5.0)]))
  "{path_through(ends)} {leaders.join(" ")}"
}
