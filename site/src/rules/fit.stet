// The promise that the form exists to keep, proved for every size and every stock: the thickness
// never changes the fit.
import ./answers { Answer, Answers }
import ./bending { Bend, Flange, Part }
import ./inches { Inches }
import ./job { Job }
import ./job_sheet { JobSheet }
import ./layout { SizedFlange }
import ./pieces { Cap, Guard, Liner, Piece }
import ./shop { Stock }

// A cap is an eighth of an inch wider inside than its wall, and grows outward.
pub proof fn a_cap_grows_outward(cap: Cap, stock: Stock) {
  claim Piece.cap(cap).flanges().count(flange => flange.part == :top) == 1
  claim every flange in Piece.cap(cap).flanges() {
    if flange.part == :top {
      flange.inside(stock) == cap.wall_width + 0.125
        and flange.outside(stock) == cap.wall_width + 0.125 + stock.thickness * 2
    }
  }
}

// A liner is narrower outside than its opening by the clearance on each side, and grows inward.
pub proof fn a_liner_grows_inward(liner: Liner, stock: Stock) {
  claim Piece.liner(liner).flanges().count(flange => flange.part == :floor) == 1
  claim every flange in Piece.liner(liner).flanges() {
    if flange.part == :floor {
      flange.outside(stock) == liner.opening - liner.clearance * 2
        and flange.inside(stock) == liner.opening - liner.clearance * 2 - stock.thickness * 2
    }
  }
}

// A plain liner ends flush with the surface. One with lips never bottoms out before they land.
pub proof fn a_liner_seats(liner: Liner, stock: Stock) {
  claim every flange in Piece.liner(liner).flanges() {
    if flange.part == :side {
      if liner.lip is none {
        flange.outside(stock) == liner.depth
      } else {
        flange.outside(stock) - stock.thickness == liner.depth - liner.clearance
      }
    }
  }
}

// The face of a guard that touches the walls covers just as much of them as was asked.
pub proof fn a_guard_grows_away_from_its_walls(guard: Guard, stock: Stock) {
  spec wings = Piece.guard(guard).flanges()
  claim wings.size == 2
  claim if guard.corner is :outside_square | :outside_wide {
    wings[0].inside(stock) == guard.left and wings[1].inside(stock) == guard.right
  } else {
    wings[0].outside(stock) == guard.left and wings[1].outside(stock) == guard.right
  }
}

// A piece has just the flanges that were asked for, and each bends the way that its object needs.
pub proof fn a_piece_has_its_shape(piece: Piece) {
  spec parts = piece.flanges().map(flange => flange.part)
  claim match piece {
    :cap(cap) => match (cap.front_drip, cap.back_drip) {
      (none, none) => parts == [:leg, :top, :leg]
      (some(_), none) => parts == [:drip, :leg, :top, :leg]
      (none, some(_)) => parts == [:leg, :top, :leg, :drip]
      (some(_), some(_)) => parts == [:drip, :leg, :top, :leg, :drip]
    }
    :liner(liner) if liner.lip is none => parts == [:side, :floor, :side]
    :liner(_) => parts == [:lip, :side, :floor, :side, :lip]
    :guard(_) => parts == [:left_wing, :right_wing]
  }

  claim every flange in piece.flanges() {
    (flange.start is none or is_bend_of(piece, flange.part, flange.start))
      and (flange.end is none or is_bend_of(piece, flange.part, flange.end))
  }
}

spec fn is_bend_of(piece: Piece, part: Part, bend: Bend?) -> Bool {
  match part {
    :top | :lip => bend == Bend { angle: :square, turn: :toward }
    :floor => bend == Bend { angle: :square, turn: :away }
    :drip => bend == Bend { angle: :shallow, turn: :away }
    :left_wing | :right_wing => piece is :guard(guard) and match guard.corner {
      :outside_square => bend == Bend { angle: :square, turn: :toward }
      :outside_wide => bend == Bend { angle: :shallow, turn: :toward }
      :inside_square => bend == Bend { angle: :square, turn: :away }
      :inside_wide => bend == Bend { angle: :shallow, turn: :away }
    }
    // These share each of their bends with one of the above.
    :leg | :side => true
    :tab => false
  }
}

// The flanges that the Hold line names, by their place in the piece and their size.
pub proof fn a_piece_has_its_width(piece: Piece, stock: Stock) {
  spec flanges = piece.flanges()
  claim if piece is :cap(cap) {
    at = if cap.front_drip is none { 1 } else { 2 }
    is_first(flanges, at, :top) and flanges[at].inside(stock) == cap.wall_width + 0.125
  }

  claim if piece is :liner(liner) {
    at = if liner.lip is none { 1 } else { 2 }
    is_first(flanges, at, :floor)
      and flanges[at].outside(stock) == liner.opening - liner.clearance * 2
  }

  claim if piece is :guard(_) {
    is_first(flanges, 0, :left_wing) and is_first(flanges, 1, :right_wing)
  }
}

pub spec fn is_first(flanges: [Flange], at: Int, part: Part) -> Bool {
  at < flanges.size and every i in 0..=at { (flanges[i].part == part) == (i == at) }
}

// Every row of a sheet has the size that the customer's object calls for, on the face that meets
// it.
pub proof fn every_sheet_fits(sheet: JobSheet) {
  claim every row in sheet.piece.flanges { fits(row, sheet.job.piece, sheet.job.stock) }
}

// That settles a row's other size too, since the two differ by the metal at each of its bends.
pub proof fn inside_and_outside_differ_by_the_metal(sheet: JobSheet) {
  spec stock = sheet.job.stock
  claim every row in sheet.piece.flanges {
    row.outside - row.inside
      == (row.flange.start?.growth(stock) else 0) + (row.flange.end?.growth(stock) else 0)
  }
}

// No sheet asks the shop to reach more than twice as far into a channel as that is wide.
pub proof fn no_sheet_has_a_deep_channel(sheet: JobSheet) {
  claim every across in sheet.piece.flanges {
    every down in sheet.piece.flanges {
      if across.flange.part is :top | :floor and down.flange.part is :leg | :side {
        down.flange.fit <= across.flange.fit * 2
      }
    }
  }
}

spec fn fits(row: SizedFlange, piece: Piece, stock: Stock) -> Bool {
  // A leg hangs below its top, and a side below its lip, and each outside takes in that thickness.
  hang = row.outside - stock.thickness
  match (piece, row.flange.part) {
    (:cap(cap), :top) =>
      row.inside == cap.wall_width + 0.125 and row.outside == row.inside + stock.thickness * 2
    (:cap(cap), :leg) => hang == cap.cover
    (:cap(cap), :drip) => row.outside
      == if row.flange.start is none { cap.front_drip } else { cap.back_drip }
    (:liner(liner), :floor) => row.outside == liner.opening - liner.clearance * 2
      and row.inside == row.outside - stock.thickness * 2
    (:liner(liner), :side) if liner.lip is none => row.outside == liner.depth
    (:liner(liner), :side) => hang == liner.depth - liner.clearance
    (:liner(liner), :lip) => liner.lip is some(cover) and row.inside == liner.clearance + cover
    (:guard(guard), :left_wing) => against_walls(row, guard) == guard.left
    (:guard(guard), :right_wing) => against_walls(row, guard) == guard.right
    else => false
  }
}

spec fn against_walls(row: SizedFlange, guard: Guard) -> Inches {
  if guard.corner is :outside_square | :outside_wide { row.inside } else { row.outside }
}

// When the customer picks another metal or thickness, the new sheet is in that stock, and fits the
// same object.
pub proof fn a_change_of_stock_keeps_the_fit(answers: Answers, change: Answer, sheet: JobSheet) {
  require change is :metal(_) | :stock(_)

  spec changed = answers.after(change)
  claim change == :stock(changed.stock) or change == :metal(changed.stock.metal)
  claim changed.job() == answers.job().map(job => Job { ..job, stock: changed.stock })
  claim if answers.job() is some(before) and changed.sheet() == sheet {
    sheet.job == Job { ..before, stock: changed.stock }
      and every row in sheet.piece.flanges { fits(row, before.piece, changed.stock) }
  }

  every_sheet_fits(sheet)
}
