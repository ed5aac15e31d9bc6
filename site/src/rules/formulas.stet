// A job's limits as plain formulas over its sizes. They're only for claims and proofs, which can
// then compare two jobs without going through the lists of their flanges. A formula that has the
// name of one of Job's methods is proved to equal it.
import ./bending { Bend, Flange, Part, blank_length, total_deduction }
import ./fittings { strap_for }
import ./inches { Inches, Length }
import ./job { Job }
import ./pieces { Piece, spare_depth_of }
import ./shop { Stock }

// Whether a job meets every limit but the one on its run.
pub spec fn has_workable_profile(job: Job) -> Bool {
  widest_blank(job) <= 48
    and not job.is_too_deep_anywhere()
    and every part: Part { not is_too_short_anywhere(job, part) }
}

// So advice that leads to such a profile leads to a sheet.
pub proof fn a_workable_profile_can_be_made(job: Job) {
  claim if job.widest_blank() returns _ {
    job.can_be_made() == (has_workable_profile(job) and job.metal_run() >= 2)
  }

  agree_with(job)
}

pub spec fn is_ruled_out(job: Job, part: Part) -> Bool {
  is_too_short_anywhere(job, part) or is_too_large(job)
}

pub spec fn is_too_large(job: Job) -> Bool { widest_blank(job) > 48 or job.is_too_deep_anywhere() }

proof fn agree_with(job: Job) {
  claim every part: Part {
    job.is_too_short_anywhere(part) == is_too_short_anywhere(job, part)
  }

  prove every part: Part {
    job.is_too_short_anywhere(part) == is_too_short_anywhere(job, part)
  } by {
    shortness_agrees(job, part)
  }
}

pub proof fn strap_depth_agrees(job: Job) {
  require job.has_straps()

  claim job.piece.spare_depth() is some(own)
    and spare_depth_of(strap_for(job.piece, job.stock)) is some(straps)
    and min(own, straps) == spare_depth(job)

  match job.piece {
    :cap(cap) => {
      cases cap.front_drip is none
      cases cap.back_drip is none
    }
    :liner(liner) => { cases liner.lip is none }
    :guard(_) => {}
  }
}

pub proof fn copies_agree(piece: Piece, part: Part) {
  claim piece.flanges().count(it => it.part == part) == copies(piece, part)
}

pub proof fn shortness_agrees(job: Job, part: Part) {
  claim job.is_too_short_anywhere(part) == is_too_short_anywhere(job, part)

  prove job.is_too_short(part)
      == is_under(job.piece, part, job.stock.least_flange - margin(job, part)) by {
    cases part
  }

  prove (job.is_too_short(part) or job.is_strap_too_short(part))
      == is_under(job.piece, part, needed_to_grip(job, part)) by {
    cases part
  }

  prove job.is_plate_too_small(part) == is_under(job.piece, part, needed_for_plate(job, part)) by {
    cases part
  }
}

pub proof fn blank_adds_up(job: Job) {
  claim job.blank_length() == piece_blank(job)

  blank_is_its_shares(job.piece.flanges(), job.stock)
  shares_add_up(job)
}

proof fn shares_add_up(job: Job) {
  spec flanges = job.piece.flanges()
  claim shares(flanges, job.stock) == piece_blank(job)
}

pub proof fn strap_adds_up(job: Job) {
  spec strap = strap_for(job.piece, job.stock)
  claim job.piece is :guard(_)
    or blank_length(strap, job.stock) == piece_blank(job) + strap_gain(job)

  blank_is_its_shares(strap, job.stock)
  strap_shares_add_up(job)
}

proof fn strap_shares_add_up(job: Job) {
  spec strap = strap_for(job.piece, job.stock)
  claim job.piece is :guard(_) or shares(strap, job.stock) == piece_blank(job) + strap_gain(job)

  shares_add_up(job)
  shares_follow_fits(strap, job.piece.flanges(), job.stock)
  strap_fits_add_up(job)
}

proof fn strap_fits_add_up(job: Job) {
  claim job.piece is :guard(_)
    or fits(strap_for(job.piece, job.stock)) == fits(job.piece.flanges()) + strap_gain(job)

  match job.piece {
    :cap(cap) => {
      cases cap.front_drip is none
      cases cap.back_drip is none
    }
    :liner(liner) => { cases liner.lip is none }
    :guard(_) => {}
  }
}

proof fn shares_follow_fits(one: [Flange], other: [Flange], stock: Stock) {
  require one.size == other.size
  require every i, flange in one {
    flange.start == other[i].start and flange.end == other[i].end
  }

  claim shares(one, stock) - fits(one) == shares(other, stock) - fits(other)
}

spec fn fits(flanges: [Flange]) -> Inches {
  opaque
  fit(flanges, 0) + fit(flanges, 1) + fit(flanges, 2) + fit(flanges, 3) + fit(flanges, 4)
}

spec fn fit(flanges: [Flange], index: Int) -> Inches { flanges.get(index)?.fit else 0 }

// No piece has more than five flanges, so their sum can be written out.
spec fn shares(flanges: [Flange], stock: Stock) -> Inches {
  opaque
  share(flanges, 0, stock)
    + share(flanges, 1, stock)
    + share(flanges, 2, stock)
    + share(flanges, 3, stock)
    + share(flanges, 4, stock)
}

// A piece or a strap has few enough flanges to write out, and none that could overflow.
spec fn is_modest(flanges: [Flange]) -> Bool {
  flanges.size <= 5 and every flange in flanges { -10_000 <= flange.fit <= 10_000 }
}

proof fn blank_is_its_shares(flanges: [Flange], stock: Stock) {
  require is_modest(flanges) and bending.is_strip(flanges)

  claim blank_length(flanges, stock) == shares(flanges, stock)

  adds_up_row_by_row(flanges, stock)
}

proof fn adds_up_row_by_row(flanges: [Flange], stock: Stock) {
  require is_modest(flanges)

  claim flanges.sum(it => it.outside(stock)) - total_deduction(flanges, stock)
    == shares(flanges, stock)

  if flanges.size > 0 { adds_up_row_by_row(flanges[..flanges.size - 1], stock) }
}

spec fn share(flanges: [Flange], index: Int, stock: Stock) -> Inches {
  flange = flanges.get(index) else return 0
  outside = flange.fit + wrapping(flange.start, stock) + wrapping(flange.end, stock)
  outside - (flange.end?.deduction(stock) else 0)
}

spec fn wrapping(end: Bend?, stock: Stock) -> Inches {
  if end is some(bend) and bend.turn == :toward { bend.growth(stock) } else { 0 }
}

pub spec fn is_too_short_anywhere(job: Job, part: Part) -> Bool {
  is_under(job.piece, part, needed(job, part))
}

spec fn is_under(piece: Piece, part: Part, least: Inches) -> Bool {
  (one, other) = sizes(piece, part)
  (one is some(size) and size < least) or (other is some(size) and size < least)
}

// The least answer that a part can have.
pub spec fn needed(job: Job, part: Part) -> Inches {
  max(needed_to_grip(job, part), needed_for_plate(job, part))
}

// Only a liner's strap has flanges that are shorter than its piece's.
spec fn needed_to_grip(job: Job, part: Part) -> Inches {
  strap_loss: Inches = match (job.piece, part) {
    (:liner(_), :floor) => standoff(job) * 2
    (:liner(liner), :side) if liner.lip is none => standoff(job)
    else => 0
  }

  job.stock.least_flange - margin(job, part) + (if job.has_straps() { strap_loss } else { 0 })
}

spec fn needed_for_plate(job: Job, part: Part) -> Inches {
  if job.ends == :both_open { return 0 }
  match (job.piece, part) {
    (:cap(_), :top) => 2 - margin(job, part) - standoff(job) * 2
    (:cap(_), :leg) => 2 - margin(job, part) - standoff(job)
    (:liner(_), :floor) => 2 - margin(job, part) + standoff(job) * 2
    (:liner(liner), :side) =>
      2 + standoff(job) + (if liner.lip is none { 0 } else { liner.clearance })
    else => 0
  }
}

spec fn standoff(job: Job) -> Inches { job.stock.thickness + 0.0625 }

// How much longer a flange's outside is than the answer that sizes it.
spec fn margin(job: Job, part: Part) -> Inches {
  thickness = job.stock.thickness
  match (job.piece, part) {
    (:cap(_), :top) => thickness * 2 + 0.125
    (:cap(_), :leg) => thickness
    (:liner(liner), :floor) => liner.clearance * -2
    (:liner(liner), :side) if liner.lip is not none => thickness - liner.clearance
    (:liner(liner), :lip) => thickness + liner.clearance
    (:guard(guard), _) if guard.corner.turn == :toward =>
      Bend { angle: guard.corner.angle, turn: :toward }.growth(job.stock)
    else => 0
  }
}

pub spec fn copies(piece: Piece, part: Part) -> Int {
  match (piece, part) {
    (:cap(_), :top) | (:liner(_), :floor) | (:guard(_), :left_wing | :right_wing) => 1
    (:cap(_), :leg) | (:liner(_), :side) => 2
    (:cap(cap), :drip) => Int(cap.front_drip is not none) + Int(cap.back_drip is not none)
    (:liner(liner), :lip) if liner.lip is not none => 2
    else => 0
  }
}

pub spec fn widest_blank(job: Job) -> Inches {
  piece_blank(job) + (if job.has_straps() { max(strap_gain(job), 0) } else { 0 })
}

// How much wider a strap's blank is than its piece's.
pub spec fn strap_gain(job: Job) -> Inches {
  kick = Bend { angle: :shallow, turn: :away }.growth_over(job.stock.thickness + 0.0625)
  match job.piece {
    :cap(cap) => standoff(job) * 4
      - (if cap.front_drip is none { 0 } else { kick })
      - (if cap.back_drip is none { 0 } else { kick })
    :liner(liner) if liner.lip is none => standoff(job) * -4
    else => 0
  }
}

pub spec fn piece_blank(job: Job) -> Inches {
  square = Bend { angle: :square, turn: :toward }.deduction(job.stock)
  shallow = Bend { angle: :shallow, turn: :toward }.deduction(job.stock)
  match job.piece {
    :cap(cap) => cap.wall_width
      + margin(job, :top)
      + (cap.cover + margin(job, :leg) - square) * 2
      + (if cap.front_drip is some(front) { front - shallow } else { 0 })
      + (if cap.back_drip is some(back) { back - shallow } else { 0 })
    :liner(liner) => liner.opening
      + margin(job, :floor)
      + (liner.depth + margin(job, :side) - square) * 2
      + (if liner.lip is some(lip) { (lip + margin(job, :lip) - square) * 2 } else { 0 })
    :guard(guard) => guard.left
      + margin(job, :left_wing)
      + guard.right
      + margin(job, :right_wing)
      - (if guard.corner.angle == :square { square } else { shallow })
  }
}

// The answer that sizes a part. A cap's two drip edges each have their own.
pub spec fn sizes(piece: Piece, part: Part) -> (Length?, Length?) {
  match (piece, part) {
    (:cap(cap), :top) => (cap.wall_width, none)
    (:cap(cap), :leg) => (cap.cover, none)
    (:cap(cap), :drip) => (cap.front_drip, cap.back_drip)
    (:liner(liner), :floor) => (liner.opening, none)
    (:liner(liner), :side) => (liner.depth, none)
    (:liner(liner), :lip) => (liner.lip, none)
    (:guard(guard), :left_wing) => (guard.left, none)
    (:guard(guard), :right_wing) => (guard.right, none)
    else => (none, none)
  }
}

pub spec fn spare_depth(job: Job) -> Inches {
  match job.piece {
    :cap(cap) => (cap.wall_width + 0.125) * 2 - cap.cover
    :liner(liner) => {
      floor = liner.opening - liner.clearance * 2
      side = liner.depth - (if liner.lip is none { 0 } else { liner.clearance })
      inset = if job.has_straps() { standoff(job) } else { 0 }
      strap_side = if liner.lip is none { side - inset } else { side }
      min(max(floor, 0) * 2 - side, max(floor - inset * 2, 0) * 2 - strap_side)
    }
    :guard(_) => 0
  }
}
