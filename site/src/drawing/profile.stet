// Lays out a piece's cross-section by walking along the same flanges that the sheet lists. As in
// the rules, the fit face is placed first, so thickening the metal never moves it.
import ../rules/bending { Bend, Flange, Part }
import ../rules/inches { sixteenth, to_float }
import ../rules/shop { Stock }
import ./point { Point, bounds }

// A flange's fit face. `along` points from its start to its end, and `out` away from the object.
pub data Face { flange: Flange, from: Point, to: Point, along: Point, out: Point }

pub data Profile { faces: List<Face>, thickness: F64 }

const inner_radius = 3.0

// The thickness is exaggerated, since at its true scale it would be a hairline.
pub fn Profile.new(flanges: [Flange], stock: Stock, center: Point, room: Point) -> Profile {
  var faces = scaled_to(room, flanges)
  (top_left, bottom_right) = extent(faces)
  shift = center.moved(top_left.halfway_to(bottom_right), -1.0)
  for edit face in faces {
    face.from = face.from.plus(shift)
    face.to = face.to.plus(shift)
  }

  Profile { faces, thickness: 6.0 + to_float(stock.thickness) * 100.0 }
}

fn scaled_to(room: Point, flanges: [Flange]) -> List<Face> {
  require room.x >= 250.0 and room.y >= 100.0  // That holds any piece at its smallest.

  var scale = spare(room, walk(flanges, true_length))
  loop {
    faces = walk(flanges, flange => max(true_length(flange) * scale, least_drawn(flange.part)))
    if spare(room, faces) > 0.999 { return faces }

    // Stretching the small flanges has made it too large.
    scale *= 0.95
  }
}

// How many times larger the faces could be, and still fit the room.
fn spare(room: Point, faces: [Face]) -> F64 {
  (low, high) = extent(faces)
  min(room.x / (high.x - low.x), room.y / (high.y - low.y))
}

// A clearance can use up the whole of a tiny recess, and that still has to be drawn.
fn true_length(flange: Flange) -> F64 { to_float(max(flange.fit, sixteenth)) }

// Small flanges are stretched, so that they can be seen and labeled beside large ones.
table least_drawn(part: Part) -> F64 {
  :top or :floor            => 150.0
  :left_wing or :right_wing => 70.0
  :leg or :side             => 60.0
  :lip or :tab              => 36.0
  :drip                     => 17.0
}

fn extent(faces: [Face]) -> (Point, Point) { bounds(faces.flat_map(face => [face.from, face.to])) }

// The walk goes from left to right, with the object below. A guard is seen from above, and is
// flipped, so that the customer stands at the bottom with their left wall on the left.
fn walk(flanges: [Flange], length_of: fn(Flange) -> F64) -> List<Face> {
  flip = if flanges[0].part == :left_wing { -1.0 } else { 1.0 }
  var faces = List<Face>(), from = Point(0.0, 0.0), heading = first_heading(flanges)
  for flange in flanges {
    along = Point(heading.cos(), heading.sin() * flip)
    out = Point(heading.sin(), -heading.cos() * flip)
    to = from.moved(along, length_of(flange))
    faces.push(Face { flange, from, to, along, out })
    from = to
    heading += turning(flange.end)
  }

  faces
}

// This makes a top or a floor level, or else the tab that lies along one. A guard's wings are
// symmetrical.
fn first_heading(flanges: [Flange]) -> F64 {
  if flanges[0].part == :left_wing { return -turning(flanges[0].end) / 2.0 }
  level = flanges.find_where(it => it.part is :top | :floor) else return 0.0
  0.0 - flanges[..level].sum(flange => turning(flange.end))
}

// How far a bend turns toward the object, in radians.
fn turning(end: Bend?) -> F64 {
  bend = end else return 0.0
  F64(bend.angle.degrees).to_radians() * (if bend.turn == :toward { 1.0 } else { -1.0 })
}

pub fn Profile.face(self, part: Part) -> Face {
  @faces.last_where(face => face.flange.part == part) else panic("the piece has no such part")
}

pub fn Face.middle(self) -> Point { @from.halfway_to(@to) }

// The corners of the flange's other face, which is the one that moves with the thickness.
pub fn Profile.far_corners(self, face: Face) -> (Point, Point) {
  (before, after) = (turning(face.flange.start), turning(face.flange.end))
  (
    face.from.moved(face.out, @thickness).moved(face.along, -@thickness * (before / 2.0).tan()),
    face.to.moved(face.out, @thickness).moved(face.along, @thickness * (after / 2.0).tan()),
  )
}

// An SVG path round the metal, out along the fit face and back along the other.
pub fn Profile.outline(self) -> Text {
  (first, last) = (@faces[0], @faces[@faces.size - 1])
  var near = "", far = ""
  for i in 1..@faces.size {
    (face, next) = (@faces[i - 1], @faces[i])
    wraps = turning(face.flange.end) > 0.0
    (inner, outer) = (inner_radius, inner_radius + @thickness)
    near += curve(face, next, face.to, if wraps { inner } else { outer }, 1.0)
    far = curve(next, face, @far_corners(face).1, if wraps { outer } else { inner }, -1.0) + far
  }

  "M{first.from.svg()}{near} L{last.to.svg()}"
    + " L{@far_corners(last).1.svg()}{far} L{@far_corners(first).0.svg()} Z"
}

// Rounds off a corner. `direction` is -1 if the path runs against the faces' own direction.
fn curve(entering: Face, leaving: Face, corner: Point, radius: F64, direction: F64) -> Text {
  bend = if direction > 0.0 { entering.flange.end } else { entering.flange.start }
  reach = radius * (turning(bend).abs() / 2.0).tan() * direction
  (start, end) = (corner.moved(entering.along, -reach), corner.moved(leaving.along, reach))
  " L{start.svg()} Q{corner.svg()} {end.svg()}"
}
