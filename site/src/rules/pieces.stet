// The three things that the shop bends. Each is described by the customer's object, and is turned
// into flanges here without any mention of the stock.
import ./bending { Angle, Bend, Flange, Turn }
import ./inches { Inches, Length }
import ./shop { cap_slip, depth_per_width }

pub type Piece = cap(Cap) | liner(Liner) | guard(Guard)

// `cover` is how far the cap comes down each face of the wall.
pub data Cap { wall_width: Length, cover: Length, front_drip: Length?, back_drip: Length? }

// `lip` is how much of the surface is covered on each side of the opening.
pub data Liner { opening: Length, depth: Length, clearance: Length, lip: Length? }

// `left` and `right` are how much of each wall is covered, from the corner.
pub data Guard { corner: Corner, left: Length, right: Length }

pub table Corner | turn: Turn | angle: Angle | label: Str {
  outside_square | :toward    | :square      | "Sticks out, square"
  outside_wide   | :toward    | :shallow     | "Sticks out, wide"
  inside_square  | :away      | :square      | "Tucks in, square"
  inside_wide    | :away      | :shallow     | "Tucks in, wide"
}

const wrap = Bend { angle: :square, turn: :toward }
const nest = Bend { angle: :square, turn: :away }
const kick = Bend { angle: :shallow, turn: :away }

// The flanges in order, from one edge of the blank to the other.
pub fn Piece.flanges(self) -> List<Flange> {
  claim bending.is_strip(result)

  match self {
    :cap(cap) => cap.flanges()
    :liner(liner) => liner.flanges()
    :guard(guard) => guard.flanges()
  }
}

// How much deeper a cap's or a liner's channel could be, before the shop's tools can't reach in.
pub fn Piece.spare_depth(self) -> Inches? {
  claim match self {
    :cap(cap) => result == (cap.wall_width + 0.125) * 2 - cap.cover
    :liner(liner) => result
      == max(liner.opening - liner.clearance * 2, 0) * 2
        - liner.depth
        + (if liner.lip is none { 0 } else { liner.clearance })
    :guard(_) => result is none
  }

  spare_depth_of(@flanges())
}

pub fn spare_depth_of(flanges: [Flange]) -> Inches? {
  (across, down) = try channel(flanges)

  // A clearance can use up the whole of an opening, which leaves no width.
  max(across.fit, 0) * depth_per_width - down.fit
}

// The top and a leg, or the floor and a side.
pub fn channel(flanges: [Flange]) -> (Flange, Flange)? {
  across = try flanges.first_where(flange => flange.part is :top | :floor)
  down = try flanges.first_where(flange => flange.part is :leg | :side)
  (across, down)
}

fn Cap.flanges(self) -> List<Flange> {
  front_kick = @front_drip.map(_ => kick)
  back_kick = @back_drip.map(_ => kick)
  var flanges: List<Flange> = [
    Flange { part: :leg, name: "Front leg", fit: @cover, start: front_kick, end: wrap },
    Flange { part: :top, name: "Top", fit: @wall_width + cap_slip * 2, start: wrap, end: wrap },
    Flange { part: :leg, name: "Back leg", fit: @cover, start: wrap, end: back_kick },
  ]

  if @front_drip is some(fit) {
    flanges.insert(0, Flange { part: :drip, name: "Front drip", fit, end: kick })
  }

  if @back_drip is some(fit) {
    flanges.push(Flange { part: :drip, name: "Back drip", fit, start: kick })
  }

  flanges
}

fn Liner.flanges(self) -> List<Flange> {
  // A liner with lips hangs from them, so it has to clear the floor. One without stands on it.
  height: Inches = if @lip is none { @depth } else { @depth - @clearance }
  rim = @lip.map(_ => wrap)
  var flanges: List<Flange> = [
    Flange { part: :side, name: "Left side", fit: height, start: rim, end: nest },
    Flange { part: :floor, name: "Floor", fit: @opening - @clearance * 2, start: nest, end: nest },
    Flange { part: :side, name: "Right side", fit: height, start: nest, end: rim },
  ]

  if @lip is some(cover) {
    // A lip has to bridge the clearance before it reaches the surface.
    fit = cover + @clearance
    flanges.insert(0, Flange { part: :lip, name: "Left lip", fit, end: wrap })
    flanges.push(Flange { part: :lip, name: "Right lip", fit, start: wrap })
  }

  flanges
}

fn Guard.flanges(self) -> List<Flange> {
  bend = Bend { angle: @corner.angle, turn: @corner.turn }
  [
    Flange { part: :left_wing, name: "Left wing", fit: @left, end: bend },
    Flange { part: :right_wing, name: "Right wing", fit: @right, start: bend },
  ]
}
