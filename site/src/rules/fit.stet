// The promise that the form exists to keep, proved for every size and every stock: the thickness
// never changes the fit.
import ./pieces { Cap, Guard, Liner, Piece }
import ./shop { Stock }

// A cap is an eighth of an inch wider inside than its wall, and grows outward.
pub proof fn a_cap_grows_outward(cap: Cap, stock: Stock) {
  claim Piece.cap(cap).flanges().count(flange => flange.part == :top) == 1
  claim every flange in Piece.cap(cap).flanges() {
    if flange.part == :top {
      flange.inside(stock) == cap.wall_width + 0.125
        and flange.outside(stock) == cap.wall_width + 0.125 + stock.thickness * 2
    }
  }
}

// A liner is narrower outside than its opening by the clearance on each side, and grows inward.
pub proof fn a_liner_grows_inward(liner: Liner, stock: Stock) {
  claim Piece.liner(liner).flanges().count(flange => flange.part == :floor) == 1
  claim every flange in Piece.liner(liner).flanges() {
    if flange.part == :floor {
      flange.outside(stock) == liner.opening - liner.clearance * 2
        and flange.inside(stock) == liner.opening - liner.clearance * 2 - stock.thickness * 2
    }
  }
}

// A plain liner ends flush with the surface. One with lips never bottoms out before they land.
pub proof fn a_liner_seats(liner: Liner, stock: Stock) {
  claim every flange in Piece.liner(liner).flanges() {
    if flange.part == :side {
      if liner.lip is none {
        flange.outside(stock) == liner.depth
      } else {
        flange.outside(stock) - stock.thickness == liner.depth - liner.clearance
      }
    }
  }
}

// The face of a guard that touches the walls covers just as much of them as was asked.
pub proof fn a_guard_grows_away_from_its_walls(guard: Guard, stock: Stock) {
  spec wings = Piece.guard(guard).flanges()
  claim wings.size == 2
  claim if guard.corner is :outside_square | :outside_wide {
    wings[0].inside(stock) == guard.left and wings[1].inside(stock) == guard.right
  } else {
    wings[0].outside(stock) == guard.left and wings[1].outside(stock) == guard.right
  }
}
