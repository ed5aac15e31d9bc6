// A whole order, and the sizes that follow from it.
import ./bending { Flange, Part, blank_length }
import ./fittings { Plate, plate_for, strap_for }
import ./formulas
import ./inches { Inches, Length, is_on_a_mark, up_to_tape }
import ./pieces { Piece, spare_depth_of }
import ./shop { Stock, brake_length, least_length, least_plate, sharp_enough_radius, sheet_width }

part job/limits, job/snags

pub type Quantity = Int where 1 <= it <= 99

pub table Color | label: Str {
  red           | "Barn red"
  yellow        | "Marigold"
  green         | "Forest green"
  blue          | "Harbor blue"
  white         | "Bone white"
  black         | "Charcoal"
}

pub type Finish = bare | clear | powder(Color)

// Only a piece that goes outdoors has a finish.
pub type Setting = indoors | outdoors(Finish)

pub table Ends | label: Str    | plates: Int {
  both_open    | "Both open"   | 0
  one_closed   | "One closed"  | 1
  both_closed  | "Both closed" | 2
}

pub table Joints | label: Str | blurb: Str {
  butted         | "Butted"   | "The sections meet end to end"
  strapped       | "Strapped" | "A strap seals each joint"
}

// `run` is the length of the wall, the recess or the corner, and `quantity` is how many there are.
pub data Job {
  piece: Piece,
  run: Length,
  stock: Stock,
  quantity: Quantity = 1,
  setting: Setting = :indoors,
  ends: Ends = :both_open,
  joints: Joints = :butted,
  customer: Text = "",
  note: Text = "",
}

// How much deeper the piece and its strap could both be, before the tools can't reach in.
pub fn Job.spare_depth(self) -> Inches? {
  claim (result is none) == (@piece is :guard(_))
  claim if result is some(spare) { spare == formulas.spare_depth(self) }

  spare = try @piece.spare_depth()
  strap = @strap() else return spare
  proof formulas.strap_depth_agrees(self)
  min(spare, try spare_depth_of(strap))
}

pub fn Job.blank_length(self) -> Inches { blank_length(@piece.flanges(), @stock) }

// A plate that's large enough to make never has a wider blank than its piece.
pub fn Job.widest_blank(self) -> Inches {
  claim result == formulas.widest_blank(self) and result >= @blank_length()

  proof formulas.blank_adds_up(self)
  proof formulas.strap_adds_up(self)
  strap = @strap() else return @blank_length()
  max(@blank_length(), blank_length(strap, @stock))
}

// How much metal goes along the object. A liner has its clearance at each end too.
pub fn Job.metal_run(self) -> Inches {
  if @piece is :liner(liner) { @run - liner.clearance * 2 } else { @run }
}

// Whether there are joints that could be strapped. A guard's never are.
pub fn Job.has_joints(self) -> Bool {
  claim result == match @piece {
    :cap(_) => @run > 120
    :liner(liner) => @run - liner.clearance * 2 > 120
    :guard(_) => false
  }

  @piece is not :guard(_) and @metal_run() > brake_length
}

pub fn Job.has_straps(self) -> Bool { @has_joints() and @joints == :strapped }

pub fn Job.strap(self) -> List<Flange>? {
  if @has_straps() { strap_for(@piece, @stock) } else { none }
}

pub fn Job.plate(self) -> Plate? {
  if @ends == :both_open { none } else { plate_for(@piece, @stock) }
}

pub fn Job.lets_water_in(self) -> Bool {
  @has_joints() and @joints == :butted and @setting is :outdoors(_)
}

// Sizes are worked to sharp corners, so an edge that a wide bend wraps has to be rounded to match.
pub fn Job.radius_to_round(self) -> Inches? {
  spec wraps_an_edge = match @piece {
    :cap(_) => true
    :liner(liner) => liner.lip is not none
    :guard(guard) => guard.corner is :outside_square | :outside_wide
  }

  claim (result is not none) == (wraps_an_edge and @stock.radius > 0.0625)
  claim if result is some(radius) {
    is_on_a_mark(radius) and 0 <= radius - @stock.radius < 0.0625
  }

  if @stock.radius <= sharp_enough_radius { return none }
  if not @piece.flanges().any(flange => flange.end?.turn == :toward) { return none }
  up_to_tape(@stock.radius)
}
