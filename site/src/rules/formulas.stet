// A job's limits as plain formulas over its sizes. They're only for the proofs in sizes.stet, which
// can then compare two jobs without going through the lists of their flanges.
import ./bending { Bend, Flange, Part, total_deduction }
import ./inches { Inches, Length }
import ./job { Job }
import ./pieces { Piece }
import ./shop { Stock }

pub proof fn agree_with(job: Job) {
  claim every part: Part { job.is_too_short(part) == is_short(job, part) }
  claim every part: Part {
    job.piece.flanges().count(it => it.part == part) == copies(job.piece, part)
  }

  claim job.blank_length() == blank(job)

  blank_adds_up(job)
}

proof fn blank_adds_up(job: Job) {
  claim job.blank_length() == blank(job)

  spec flanges = job.piece.flanges()
  adds_up_row_by_row(flanges, job.stock)
  prove job.blank_length() == shares(flanges, job.stock)
  match job.piece {
    :cap(cap) => {
      prove shares(flanges, job.stock) == blank(job) by {
        cases cap.front_drip is none
        cases cap.back_drip is none
      }
    }
    :liner(liner) => {
      prove shares(flanges, job.stock) == blank(job) by { cases liner.lip is none }
    }
    :guard(guard) => {
      prove shares(flanges, job.stock) == blank(job) by { cases guard.corner }
    }
  }
}

// No piece has more than five flanges, so their sum can be written out.
spec fn shares(flanges: [Flange], stock: Stock) -> Inches {
  share(flanges, 0, stock)
    + share(flanges, 1, stock)
    + share(flanges, 2, stock)
    + share(flanges, 3, stock)
    + share(flanges, 4, stock)
}

proof fn adds_up_row_by_row(flanges: [Flange], stock: Stock) {
  require flanges.size <= 5

  claim flanges.sum(it => it.outside(stock)) - total_deduction(flanges, stock)
    == shares(flanges, stock)

  if flanges.size > 0 { adds_up_row_by_row(flanges[..flanges.size - 1], stock) }
}

spec fn share(flanges: [Flange], index: Int, stock: Stock) -> Inches {
  flange = flanges.get(index) else return 0
  flange.outside(stock) - (flange.end?.deduction(stock) else 0)
}

pub spec fn is_short(job: Job, part: Part) -> Bool {
  needed = job.stock.least_flange - margin(job, part)
  (one, other) = sizes(job.piece, part)
  (one is some(size) and size < needed) or (other is some(size) and size < needed)
}

// How much longer a flange's outside is than the answer that sizes it.
spec fn margin(job: Job, part: Part) -> Inches {
  thickness = job.stock.thickness
  match (job.piece, part) {
    (:cap(_), :top) => thickness * 2 + 0.125
    (:cap(_), :leg) => thickness
    (:liner(liner), :floor) => liner.clearance * -2
    (:liner(liner), :side) if liner.lip is not none => thickness - liner.clearance
    (:liner(liner), :lip) => thickness + liner.clearance
    (:guard(guard), _) if guard.corner.turn == :toward =>
      Bend { angle: guard.corner.angle, turn: :toward }.growth(job.stock)
    else => 0
  }
}

pub spec fn copies(piece: Piece, part: Part) -> Int {
  match (piece, part) {
    (:cap(_), :top) | (:liner(_), :floor) | (:guard(_), :left_wing | :right_wing) => 1
    (:cap(_), :leg) | (:liner(_), :side) => 2
    (:cap(cap), :drip) => Int(cap.front_drip is not none) + Int(cap.back_drip is not none)
    (:liner(liner), :lip) if liner.lip is not none => 2
    else => 0
  }
}

pub spec fn blank(job: Job) -> Inches {
  square = Bend { angle: :square, turn: :toward }.deduction(job.stock)
  shallow = Bend { angle: :shallow, turn: :toward }.deduction(job.stock)
  match job.piece {
    :cap(cap) => cap.wall_width
      + margin(job, :top)
      + (cap.cover + margin(job, :leg) - square) * 2
      + (if cap.front_drip is some(front) { front - shallow } else { 0 })
      + (if cap.back_drip is some(back) { back - shallow } else { 0 })
    :liner(liner) => liner.opening
      + margin(job, :floor)
      + (liner.depth + margin(job, :side) - square) * 2
      + (if liner.lip is some(lip) { (lip + margin(job, :lip) - square) * 2 } else { 0 })
    :guard(guard) => guard.left
      + margin(job, :left_wing)
      + guard.right
      + margin(job, :right_wing)
      - (if guard.corner.angle == :square { square } else { shallow })
  }
}

// The answer that sizes a part. A cap's two drip edges each have their own.
pub spec fn sizes(piece: Piece, part: Part) -> (Length?, Length?) {
  match (piece, part) {
    (:cap(cap), :top) => (cap.wall_width, none)
    (:cap(cap), :leg) => (cap.cover, none)
    (:cap(cap), :drip) => (cap.front_drip, cap.back_drip)
    (:liner(liner), :floor) => (liner.opening, none)
    (:liner(liner), :side) => (liner.depth, none)
    (:liner(liner), :lip) => (liner.lip, none)
    (:guard(guard), :left_wing) => (guard.left, none)
    (:guard(guard), :right_wing) => (guard.right, none)
    else => (none, none)
  }
}
