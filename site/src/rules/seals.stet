// The promises about straps and end plates, proved of every sheet in every stock.
import ./bending { Bend, Flange }
import ./fit { is_first }
import ./fittings { plate_for, strap_for }
import ./formulas
import ./job { Job }
import ./job_sheet { JobSheet, PlateLayout }
import ./layout { Layout, SizedFlange }
import ./pieces { Piece }
import ./shop { Stock }

// A strap has its piece's bends, and its hidden face runs 1/16 in off the piece's showing face.
pub proof fn a_strap_clears_its_piece(sheet: JobSheet, strap: Layout) {
  require sheet.strap == strap

  claim strap.stock == sheet.job.stock and strap.flanges.size == sheet.piece.flanges.size
  claim every i, under in sheet.piece.flanges {
    strap.flanges[i].flange == Flange { ..under.flange, fit: strap.flanges[i].flange.fit }
  }

  claim every i, under in sheet.piece.flanges {
    clears(strap.flanges[i].flange, under.flange, strap.stock)
  }

  each_flange_clears(sheet.job.piece, sheet.job.stock)
}

proof fn each_flange_clears(piece: Piece, stock: Stock) {
  require piece is not :guard(_)

  spec strap = strap_for(piece, stock)
  claim every i, under in piece.flanges() { clears(strap[i], under, stock) }
}

spec fn clears(strap: Flange, under: Flange, stock: Stock) -> Bool {
  opaque
  has_an_edge = under.start is none or under.end is none
  match under.part {
    :top => strap.inside(stock) == under.outside(stock) + 0.125
    :floor => strap.outside(stock) == under.inside(stock) - 0.125
    :drip => strap.outside(stock) == under.outside(stock)
    // These start 1/16 in from the piece, and end level with it.
    :leg | :lip if has_an_edge => strap.inside(stock) == under.outside(stock) + 0.0625
    :side if has_an_edge => strap.outside(stock) == under.inside(stock) - 0.0625
    // The floor and the lip are raised alike.
    :side => strap.outside(stock) == under.outside(stock)
    // To stay as far off a drip edge, a leg turns out sooner, by tan 22.5° of how far off it is.
    :leg => {
      sooner = under.outside(stock) + 0.0625 + stock.thickness - strap.outside(stock)
      -1 <= sooner * 10_000 - (stock.thickness + 0.0625) * 4142 <= 1
    }
    else => false
  }
}

// Its top or floor comes after one leg or side, and any edge that that has.
pub proof fn a_strap_has_its_width(piece: Piece, stock: Stock) {
  spec strap = strap_for(piece, stock)
  spec room = (stock.thickness + 0.0625) * 2
  claim if piece is :cap(cap) {
    at = if cap.front_drip is none { 1 } else { 2 }
    is_first(strap, at, :top) and strap[at].inside(stock) == cap.wall_width + 0.125 + room
  }

  claim if piece is :liner(liner) {
    at = if liner.lip is none { 1 } else { 2 }
    is_first(strap, at, :floor)
      and strap[at].outside(stock) == liner.opening - liner.clearance * 2 - room
  }
}

// No sheet asks the shop to reach more than twice as far into a strap as that is wide.
pub proof fn no_strap_is_too_deep(sheet: JobSheet, strap: Layout) {
  require sheet.strap == strap

  claim every across in strap.flanges {
    every down in strap.flanges { is_in_reach(across.flange, down.flange) }
  }

  a_strap_is_in_reach(sheet.job)
}

proof fn a_strap_is_in_reach(job: Job) {
  require job.has_straps() and not job.is_too_deep_anywhere()

  spec strap = strap_for(job.piece, job.stock)
  claim every across in strap {
    every down in strap { is_in_reach(across, down) }
  }

  spec standoff = job.stock.thickness + 0.0625
  spec width = match job.piece {
    :cap(cap) => cap.wall_width + 0.125 + standoff * 2
    :liner(liner) => liner.opening - liner.clearance * 2 - standoff * 2
    :guard(_) => 0
  }

  prove every flange in strap {
    if flange.part is :top | :floor { flange.fit == width }
  }

  prove every flange in strap {
    if flange.part is :leg | :side { flange.fit <= max(width, 0) * 2 }
  }
}

spec fn is_in_reach(across: Flange, down: Flange) -> Bool {
  across.part is not (:top | :floor)
    or down.part is not (:leg | :side)
    or down.fit <= max(across.fit, 0) * 2
}

// A plate's tabs lie 1/16 in off the piece's showing face, and its fourth edge is level with the
// foot of the cover or the rim of the recess.
pub proof fn a_plate_clears_its_piece(sheet: JobSheet, plate: PlateLayout) {
  require sheet.plate == plate

  claim plate.across.flanges.size == 3 and plate.down.flanges.size == 2
  claim every under in sheet.piece.flanges {
    closes(plate.across.flanges[1], plate.down.flanges[1], under)
  }
}

spec fn closes(width: SizedFlange, height: SizedFlange, under: SizedFlange) -> Bool {
  match under.flange.part {
    :top => width.inside == under.outside + 0.125
    :floor => width.outside == under.inside - 0.125
    :leg => height.inside == under.outside + 0.0625
    :side => height.outside == under.inside - 0.0625
    else => true
  }
}

// Its rectangle follows from the customer's object, and from how far its tabs stand off that.
pub proof fn a_plate_has_its_size(piece: Piece, stock: Stock) {
  spec standoff = stock.thickness + 0.0625
  claim if piece is :cap(cap) and plate_for(piece, stock) is some(plate) {
    plate.width.inside(stock) == cap.wall_width + 0.125 + standoff * 2
      and plate.height.inside(stock) == cap.cover + standoff
  }

  claim if piece is :liner(liner) and plate_for(piece, stock) is some(plate) {
    side = liner.depth - (if liner.lip is none { 0 } else { liner.clearance })
    plate.width.outside(stock) == liner.opening - liner.clearance * 2 - standoff * 2
      and plate.height.outside(stock) == side - standoff
  }
}

pub proof fn a_plate_can_be_made(sheet: JobSheet, plate: PlateLayout) {
  require sheet.plate == plate

  spec across = plate.across
  spec down = plate.down
  claim across.flanges[1].outside >= 2 and down.flanges[1].outside >= 2
  claim across.flanges[0].outside == 1
    and across.flanges[2].outside == 1
    and down.flanges[0].outside == 1

  // Its three bends are square and alike, and each mark is as far from its own tab's edge.
  spec line = plate.tab_bend()
  claim line.bend.angle == :square and (line.bend.turn == :toward) == (sheet.job.piece is :cap(_))
  claim across.bends[0] == line and across.bends[1].bend == line.bend
  claim 0 <= across.bends[1].mark + line.mark - across.blank_length <= 0.0001

  // Nothing checks its blank against a sheet of metal, since it always fits one.
  claim across.blank_length <= 48 and down.blank_length <= 48

  formulas.blank_adds_up(sheet.job)
  a_plate_has_its_shape(sheet.job)
  if sheet.job.plate() is some(sizes) {
    three_rows_add_up(across, sizes.across(sheet.job.stock), sheet.job.stock)
    two_rows_add_up(down, sizes.down(sheet.job.stock), sheet.job.stock)
  }
}

proof fn three_rows_add_up(layout: Layout, strip: [Flange], stock: Stock) {
  require layout.is_of(strip, stock) and strip.size == 3

  spec rows = layout.flanges
  spec lines = layout.bends
  spec corner = rows[0].outside + rows[1].outside - lines[0].deduction
  claim layout.blank_length == corner + rows[2].outside - lines[1].deduction
  claim 0 <= lines[1].mark * 2 - (corner * 2 - lines[1].deduction) <= 0.0001
  claim 0 <= lines[0].mark * 2 - (rows[0].outside * 2 - lines[0].deduction) <= 0.0001

  prove rows == [rows[0], rows[1], rows[2]] and lines == [lines[0], lines[1]]
  prove strip[..2] == [strip[0], strip[1]] and strip[..1] == [strip[0]]
}

proof fn two_rows_add_up(layout: Layout, strip: [Flange], stock: Stock) {
  require layout.is_of(strip, stock) and strip.size == 2

  spec rows = layout.flanges
  spec lines = layout.bends
  claim layout.blank_length == rows[0].outside + rows[1].outside - lines[0].deduction
}

proof fn a_plate_has_its_shape(job: Job) {
  spec stock = job.stock
  claim if job.plate() is some(plate) {
    bend = Bend { angle: :square, turn: if job.piece is :cap(_) { :toward } else { :away } }
    plate.width.start == bend
      and plate.width.end == bend
      and plate.height.start == bend
      and plate.height.end is none
  }

  claim if job.plate() is some(plate) and formulas.piece_blank(job) <= 48 {
    (width, height) = (plate.width.outside(stock), plate.height.outside(stock))
    deduction = Bend { angle: :square, turn: :toward }.deduction(stock)
    width < 2 or height < 2 or (width + 2 - deduction * 2 <= 48 and height + 1 - deduction <= 48)
  }
}

// A job with no straps and no plates is only held to the piece's own limits.
pub proof fn a_plain_job_has_no_more_limits(job: Job) {
  require not job.has_straps() and job.ends == :both_open

  claim every snag in job.snags() {
    snag is :short_flange(_) | :deep_channel | :wide_blank | :short_run
  }
}

// A plate changes no section, and a strap only changes how many there are and how long.
pub proof fn a_plate_changes_no_section(one: JobSheet, other: JobSheet) {
  require other.job == Job { ..one.job, ends: other.job.ends, joints: other.job.joints }

  claim one.piece.flanges == other.piece.flanges
    and one.piece.blank_length == other.piece.blank_length
  claim if one.job.joints == other.job.joints { one.sections == other.sections }
}
