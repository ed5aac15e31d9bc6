// A whole order, and what could stop the shop from making it.
import ./bending { Flange, Part, blank_length }
import ./fittings { Plate, plate_for, strap_for }
import ./formulas
import ./inches { Inches, Length, up_to_tape }
import ./pieces { Piece, spare_depth_of }
import ./shop { Stock, brake_length, least_length, least_plate, sharp_enough_radius, sheet_width }

pub type Quantity = Int where 1 <= it <= 99

pub table Color | label: Str {
  red           | "Barn red"
  yellow        | "Marigold"
  green         | "Forest green"
  blue          | "Harbor blue"
  white         | "Bone white"
  black         | "Charcoal"
}

pub type Finish = bare | clear | powder(Color)

// Only a piece that goes outdoors has a finish.
pub type Setting = indoors | outdoors(Finish)

pub table Ends | label: Str    | plates: Int {
  both_open    | "Both open"   | 0
  one_closed   | "One closed"  | 1
  both_closed  | "Both closed" | 2
}

pub table Joints | label: Str | blurb: Str {
  butted         | "Butted"   | "The sections meet end to end"
  strapped       | "Strapped" | "A strap seals each joint"
}

// `run` is the length of the wall, the recess or the corner, and `quantity` is how many there are.
pub data Job {
  piece: Piece,
  run: Length,
  stock: Stock,
  quantity: Quantity = 1,
  setting: Setting = :indoors,
  ends: Ends = :both_open,
  joints: Joints = :butted,
  customer: Text = "",
  note: Text = "",
}

// The shop's limits as the claims state them, with no help from the code that looks for snags.
pub spec fn Job.can_be_made(self) -> Bool {
  (every part: Part { not @is_too_short_anywhere(part) })
    and not @is_too_deep_anywhere()
    and @blank_length() <= 48
    and @widest_blank() <= 48
    and @metal_run() >= 2
}

pub spec fn Job.is_too_short(self, part: Part) -> Bool {
  opaque
  any flange in @piece.flanges() {
    flange.part == part and flange.outside(@stock) < @stock.least_flange
  }
}

pub spec fn Job.is_strap_too_short(self, part: Part) -> Bool {
  opaque
  @has_straps() and any flange in strap_for(@piece, @stock) {
    flange.part == part and flange.outside(@stock) < @stock.least_flange
  }
}

pub spec fn Job.is_plate_too_small(self, part: Part) -> Bool {
  opaque
  plate = @plate() else return false
  (plate.width.part == part and plate.width.outside(@stock) < 2)
    or (plate.height.part == part and plate.height.outside(@stock) < 2)
}

pub spec fn Job.is_too_short_anywhere(self, part: Part) -> Bool {
  @is_too_short(part) or @is_strap_too_short(part) or @is_plate_too_small(part)
}

// A channel is at most twice as deep as it's wide, on the face that touches the object.
pub spec fn Job.is_too_deep(self) -> Bool {
  match @piece {
    :cap(cap) => cap.cover > (cap.wall_width + 0.125) * 2
    :liner(liner) => {
      side = liner.depth - (if liner.lip is none { 0 } else { liner.clearance })
      side > 0 and side > (liner.opening - liner.clearance * 2) * 2
    }
    :guard(_) => false
  }
}

// A cap's strap gains more in width than in depth, so only a liner's can be too deep by itself.
pub spec fn Job.is_too_deep_anywhere(self) -> Bool {
  :liner(liner) = @piece else return @is_too_deep()
  inset = @stock.thickness + 0.0625
  side = liner.depth - (if liner.lip is none { inset } else { liner.clearance })
  floor = liner.opening - liner.clearance * 2 - inset * 2
  @is_too_deep() or (@has_straps() and side > 0 and side > floor * 2)
}

pub type Snag =
  | short_flange(Part)
  | deep_channel
  | wide_blank
  | short_run
  | short_strap_flange(Part)
  | deep_strap
  | wide_strap
  | small_plate

pub fn Job.snags(self) -> List<Snag> {
  claim result.is_empty() == @can_be_made()
  claim every part: Part { result.has(:short_flange(part)) == @is_too_short(part) }
  claim result.has(:deep_channel) == @is_too_deep()
  claim result.has(:wide_blank) == (@blank_length() > 48)
  claim result.has(:short_run) == (@metal_run() < 2)

  // A problem that the piece has isn't repeated for its strap.
  claim every part: Part {
    result.has(:short_strap_flange(part)) == (@is_strap_too_short(part) and not @is_too_short(part))
  }

  claim result.has(:deep_strap) == (@is_too_deep_anywhere() and not @is_too_deep())
  claim result.has(:wide_strap) == (@blank_length() <= 48 < @widest_blank())
  claim result.has(:small_plate) == any part: Part { @is_plate_too_small(part) }

  snags = @piece_snags() + @strap_snags() + @plate_snags()
  prove every part: Part { snags.has(:short_flange(part)) == @is_too_short(part) }
  prove every part: Part {
    snags.has(:short_strap_flange(part)) == (@is_strap_too_short(part) and not @is_too_short(part))
  }

  prove snags.has(:deep_channel) == @is_too_deep()
  prove snags.has(:deep_strap) == (@is_too_deep_anywhere() and not @is_too_deep())
  prove snags.has(:wide_blank) == (@blank_length() > 48)
  prove snags.has(:wide_strap) == (@blank_length() <= 48 < @widest_blank())
  prove snags.has(:short_run) == (@metal_run() < 2)
  prove snags.has(:small_plate) == any part: Part { @is_plate_too_small(part) }
  prove snags.is_empty() or snags.has(snags[0])
  snags
}

fn Job.piece_snags(self) -> List<Snag> {
  claim every snag: Snag {
    result.has(snag) == match snag {
      :short_flange(part) => @is_too_short(part)
      :deep_channel => @is_too_deep()
      :wide_blank => @blank_length() > 48
      :short_run => @metal_run() < 2
      else => false
    }
  }

  short_parts = Part.all.filter(part => @short_flange(part) is not none)
  var snags = short_parts.map(part => Snag.short_flange(part))
  if @has_deep_channel() { snags.push(:deep_channel) }
  if @blank_length() > sheet_width { snags.push(:wide_blank) }
  if @metal_run() < least_length { snags.push(:short_run) }
  snags
}

fn Job.strap_snags(self) -> List<Snag> {
  claim every snag: Snag {
    result.has(snag) == match snag {
      :short_strap_flange(part) => @is_strap_too_short(part) and not @is_too_short(part)
      :deep_strap => @is_too_deep_anywhere() and not @is_too_deep()
      :wide_strap => @blank_length() <= 48 < @widest_blank()
      else => false
    }
  }

  short_parts = Part.all.filter(part => @has_short_strap(part) and @short_flange(part) is none)
  prove every part: Part {
    short_parts.has(part) == (@is_strap_too_short(part) and not @is_too_short(part))
  }

  var snags = short_parts.map(part => Snag.short_strap_flange(part))
  prove every part: Part {
    snags.has(:short_strap_flange(part)) == short_parts.has(part)
  }

  if not @is_within_reach() and not @has_deep_channel() { snags.push(:deep_strap) }
  if @blank_length() <= sheet_width < @widest_blank() { snags.push(:wide_strap) }
  snags
}

fn Job.plate_snags(self) -> List<Snag> {
  claim every snag: Snag {
    result.has(snag) == (snag == :small_plate and any part: Part { @is_plate_too_small(part) })
  }

  if Part.all.any(part => @has_small_plate(part)) { [:small_plate] } else { [] }
}

// A flange of this part that's too short for the brake to grip, if there is one.
pub fn Job.short_flange(self, part: Part) -> Flange? {
  claim (result is not none) == @is_too_short(part)

  @piece.flanges().first_where(it => it.part == part and it.outside(@stock) < @stock.least_flange)
}

fn Job.has_short_strap(self, part: Part) -> Bool {
  claim result == @is_strap_too_short(part)

  strap = @strap() else return false
  strap.any(it => it.part == part and it.outside(@stock) < @stock.least_flange)
}

pub fn Job.has_small_plate(self, part: Part) -> Bool {
  claim result == @is_plate_too_small(part)

  plate = @plate() else return false
  [plate.width, plate.height].any(it => it.part == part and it.outside(@stock) < least_plate)
}

pub fn Job.needs_more(self, part: Part) -> Bool {
  claim result == formulas.is_short(self, part)

  proof formulas.shortness_agrees(self, part)
  @short_flange(part) is not none or @has_short_strap(part) or @has_small_plate(part)
}

pub fn Job.has_deep_channel(self) -> Bool {
  claim result == @is_too_deep()

  @piece.spare_depth() is some(spare) and spare < 0
}

// Whether the tools reach into both the piece and its strap.
pub fn Job.is_within_reach(self) -> Bool {
  claim result == not @is_too_deep_anywhere()

  spare = @spare_depth() else return true
  spare >= 0
}

pub fn Job.spare_depth(self) -> Inches? {
  claim (result is none) == (@piece is :guard(_))
  claim if result is some(spare) { spare == formulas.spare_depth(self) }

  spare = try @piece.spare_depth()
  strap = @strap() else return spare
  proof formulas.strap_depth_agrees(self)
  min(spare, try spare_depth_of(strap))
}

pub fn Job.blank_length(self) -> Inches { blank_length(@piece.flanges(), @stock) }

// A plate that's large enough to make never has a wider blank than its piece.
pub fn Job.widest_blank(self) -> Inches {
  claim result == formulas.blank(self) and result >= @blank_length()

  proof formulas.blank_adds_up(self)
  proof formulas.strap_adds_up(self)
  strap = @strap() else return @blank_length()
  max(@blank_length(), blank_length(strap, @stock))
}

// How much metal goes along the object. A liner has its clearance at each end too.
pub fn Job.metal_run(self) -> Inches {
  if @piece is :liner(liner) { @run - liner.clearance * 2 } else { @run }
}

// Whether there are joints that could be strapped. A guard's never are.
pub fn Job.has_joints(self) -> Bool {
  claim result == match @piece {
    :cap(_) => @run > 120
    :liner(liner) => @run - liner.clearance * 2 > 120
    :guard(_) => false
  }

  @piece is not :guard(_) and @metal_run() > brake_length
}

pub fn Job.has_straps(self) -> Bool { @has_joints() and @joints == :strapped }

pub fn Job.strap(self) -> List<Flange>? {
  if @has_straps() { strap_for(@piece, @stock) } else { none }
}

pub fn Job.plate(self) -> Plate? {
  if @ends == :both_open { none } else { plate_for(@piece, @stock) }
}

pub fn Job.lets_water_in(self) -> Bool {
  @has_joints() and @joints == :butted and @setting is :outdoors(_)
}

// Sizes are worked to sharp corners, so an edge that a wide bend wraps has to be rounded to match.
pub fn Job.radius_to_round(self) -> Inches? {
  spec wraps_an_edge = match @piece {
    :cap(_) => true
    :liner(liner) => liner.lip is not none
    :guard(guard) => guard.corner is :outside_square | :outside_wide
  }

  claim (result is not none) == (wraps_an_edge and @stock.radius > 0.0625)
  claim if result is some(radius) {
    radius.units % 625 == 0 and 0 <= radius - @stock.radius < 0.0625
  }

  if @stock.radius <= sharp_enough_radius { return none }
  if not @piece.flanges().any(flange => flange.end?.turn == :toward) { return none }
  up_to_tape(@stock.radius)
}
