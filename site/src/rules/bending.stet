// The arithmetic of bends.
//
// A flange is described by its *fit face*, the side of the metal that faces the customer's object.
// That face doesn't depend on the stock. All of the thickness is added on the other side, which is
// why changing it can't spoil the fit.
//
// Inside and outside dimensions run to the points where the faces would meet if the bends were
// sharp. An inside one is taken on the inside of each bend, and an outside one on the outside.
import ./inches { Inches }
import ./shop { Stock }

// How far a bend turns from flat. Its radians and the tangent of half of it are in millionths.
pub table Angle | degrees: Int | radians: Int | half_tangent: Int {
  shallow       | 45           | 785_398      | 414_214
  square        | 90           | 1_570_796    | 1_000_000
}

// A bend toward the object wraps round it, so the fit face is on the inside of that bend.
pub type Turn = toward | away

pub data Bend { angle: Angle, turn: Turn }

// What a flange is for. Flanges of the same part get their size from the same answer.
pub type Part = top | leg | drip | floor | side | lip | left_wing | right_wing | tab

// `fit` is the length of the fit face. An end that has no bend is an edge of the blank.
pub data Flange { part: Part, name: Text, fit: Inches, start: Bend? = none, end: Bend? = none }

fn times_millionths(length: Inches, millionths: Int) -> Inches {
  Inches.units((length.units * millionths + 500_000) / 1_000_000)
}

// How far the bend's outside corner lies past its inside corner.
pub fn Bend.growth(self, stock: Stock) -> Inches {
  claim match @angle {
    :square => result == stock.thickness
    // The tangent of 22.5° is 0.4142, and this is within 0.0001 in of that much of the thickness.
    :shallow => -1 <= result * 10_000 - stock.thickness * 4142 <= 1
  }

  @growth_over(stock.thickness)
}

// The same, for any two faces that go round the bend this far apart.
pub fn Bend.growth_over(self, distance: Inches) -> Inches {
  times_millionths(distance, @angle.half_tangent)
}

// How far back from the outside corner the curve begins.
pub fn Bend.setback(self, stock: Stock) -> Inches {
  times_millionths(stock.radius + stock.thickness, @angle.half_tangent)
}

// How much of the blank the curve uses, which is angle × (radius + K-factor × thickness).
pub fn Bend.allowance(self, stock: Stock) -> Inches {
  hundred_radii = stock.radius * 100 + stock.thickness * stock.metal.k_factor.units
  Inches.units((hundred_radii.units * @angle.radians + 50_000_000) / 100_000_000)
}

// What the bend takes off the sum of the outside dimensions.
pub fn Bend.deduction(self, stock: Stock) -> Inches { @setback(stock) * 2 - @allowance(stock) }

fn growth_if(turn: Turn, end: Bend?, stock: Stock) -> Inches {
  if end is some(bend) and bend.turn == turn { bend.growth(stock) } else { 0 }
}

pub fn Flange.inside(self, stock: Stock) -> Inches {
  @fit - growth_if(:away, @start, stock) - growth_if(:away, @end, stock)
}

pub fn Flange.outside(self, stock: Stock) -> Inches {
  @fit + growth_if(:toward, @start, stock) + growth_if(:toward, @end, stock)
}

// The part of the flange that stays flat, between its curves.
pub fn Flange.straight(self, stock: Stock) -> Inches {
  // The shop's limits leave room for the curves, so two bends never run into each other.
  claim if @outside(stock) >= stock.least_flange { result > 0 }

  @outside(stock) - (@start?.setback(stock) else 0) - (@end?.setback(stock) else 0)
}

// Whether the flanges make one strip, with an edge at each end and a shared bend at each joint.
pub spec fn is_strip(flanges: [Flange]) -> Bool {
  flanges.size >= 2
    and flanges[0].start is none
    and flanges[flanges.size - 1].end is none
    and every i in 1..flanges.size {
      flanges[i].start is not none and flanges[i].start == flanges[i - 1].end
    }
}

// The length of the flat blank, across its bends.
pub fn blank_length(flanges: [Flange], stock: Stock) -> Inches {
  proved require is_strip(flanges)

  // Adding up straights and curves agrees with taking deductions off the outside dimensions.
  claim result == flanges.sum(it => it.outside(stock)) - total_deduction(flanges, stock)

  var length: Inches = 0
  for at, flange in flanges {
    invariant length
      == flanges[..at].sum(it => it.outside(stock))
        - total_deduction(flanges[..at], stock)
        + (if at == 0 { 0 } else { flanges[at - 1].end?.setback(stock) else 0 })

    length += flange.straight(stock) + (flange.end?.allowance(stock) else 0)
  }

  length
}

pub spec fn total_deduction(flanges: [Flange], stock: Stock) -> Inches {
  flanges.sum(it => it.end?.deduction(stock) else 0)
}
