import ../drawing/point { Point }
import ./inches { to_float }
import ./pieces { Cap, Liner }

const cap = Cap { wall_width: 7.625, cover: 3, front_drip: 0.5, back_drip: none }
const liner = Liner { opening: 10, depth: 4, clearance: 0.125, lip: none }

fn sizes(flanges: [Flange]) -> List<Text> {
  flanges.map(it => "{it.name} {it.inside(:galvanized_24)} {it.outside(:galvanized_24)}")
}

fn plate_sizes(piece: Piece) -> List<Text> {
  plate = plate_for(piece, :galvanized_24) else panic("there's no plate")
  sizes(plate.across(:galvanized_24) + plate.down(:galvanized_24))
}

test "a strap's leg is shorter where it turns out over a drip edge" {
  // It stands 0.0901 off the cap's inside, and 0.0901 × tan 22.5° is 0.0373.
  expect sizes(strap_for(:cap(cap), :galvanized_24)) == [
    "Front drip 0.4886 0.5000",
    "Front leg 3.0414 3.0804",
    "Top 7.9302 7.9854",
    "Back leg 3.0901 3.1177",
  ]
}

test "a liner's strap lies inside it, and over its lips" {
  expect sizes(strap_for(:liner(liner), :galvanized_24))
    == ["Left side 3.8823 3.9099", "Floor 9.5146 9.5698", "Right side 3.8823 3.9099"]
  expect sizes(strap_for(:liner(Liner { ..liner, lip: 1 }), :galvanized_24))[..3]
    == ["Left lip 1.2151 1.2427", "Left side 3.8474 3.9026", "Floor 9.5146 9.5698"]
}

test "a cap's plate goes over it, and down to the foot of its cover" {
  expect plate_sizes(:cap(cap)) == [
    "Front tab 0.9724 1.0000", "Width 7.9302 7.9854", "Back tab 0.9724 1.0000",
    "Top tab 0.9724 1.0000", "Height 3.0901 3.1177",
  ]
}

test "a liner's plate goes inside it, and up to the rim" {
  expect plate_sizes(:liner(liner)) == [
    "Left tab 0.9724 1.0000", "Width 9.5146 9.5698", "Right tab 0.9724 1.0000",
    "Floor tab 0.9724 1.0000", "Height 3.8823 3.9099",
  ]

  expect plate_sizes(:liner(Liner { ..liner, lip: 1 })).last() == "Height 3.7573 3.7849"
}

// The corners of a fit face, with its top or floor centered at this height above the piece's.
fn corners(flanges: [Flange], height: F64) -> List<Point> {
  level = flanges.find_where(it => it.part is :top | :floor) else panic("there's no channel")
  var points: List<Point> = [Point(0.0, 0.0)], heading = -flanges[..level].sum(it => turning(it))
  for i, flange in flanges {
    points.push(points[i].moved(Point(heading.cos(), heading.sin()), to_float(flange.fit)))
    heading += turning(flange)
  }

  middle = points[level].halfway_to(points[level + 1])
  points.map(point => Point(point.x - middle.x, point.y - middle.y + height))
}

fn turning(flange: Flange) -> F64 {
  bend = flange.end else return 0.0
  F64(bend.angle.degrees).to_radians() * (if bend.turn == :toward { -1.0 } else { 1.0 })
}

test "drawn to scale, a strap runs 1/16 in off its piece, and ends level with it" (
  piece: Piece,
  stock: Stock,
) {
  if piece is :guard(_) { return }
  thickness = to_float(stock.thickness)
  flanges = piece.flanges()
  (under, over) = (corners(flanges, 0.0), corners(strap_for(piece, stock), thickness + 0.0625))
  for i, flange in flanges {
    // A clearance can use up a whole flange, which then has no direction.
    if flange.fit == 0 { continue }
    along = under[i + 1].moved(under[i], -1.0).times(1.0 / to_float(flange.fit))
    for end in [i, i + 1] {
      apart = over[end].moved(under[end], -1.0)
      expect (apart.dot(Point(-along.y, along.x)) - thickness).is_near(0.0625, 0.00005)
      if flange.part != :drip and (end == 0 or end == flanges.size) {
        expect apart.dot(along).is_near(0.0, 0.00005)
      }
    }
  }
}
