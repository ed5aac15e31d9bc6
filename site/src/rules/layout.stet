// A strip of flanges as the shop needs it: both sizes of each, and its bends on the flat blank.
import ./bending { Bend, Flange }
import ./inches { Inches }
import ./shop { Stock }

pub data SizedFlange { flange: Flange, inside: Inches, outside: Inches }

// `mark` is the distance from the blank's first edge to the middle of the bend.
pub data BendLine { bend: Bend, deduction: Inches, mark: Inches }

pub type Layout {
  pub readonly stock: Stock,
  pub readonly flanges: List<SizedFlange>,
  pub readonly bends: List<BendLine>,
  pub readonly blank_length: Inches,
}
  // Its rows have their flanges' sizes in its stock, and the brake can grip each of them.
  claim every row in @flanges {
    row.inside == row.flange.inside(@stock) and row.outside == row.flange.outside(@stock)
  }
  claim every row in @flanges { row.outside >= @stock.least_flange }
  claim every row in @flanges { 0 < row.inside < row.outside }

pub spec fn Layout.is_of(self, strip: [Flange], stock: Stock) -> Bool {
  @stock == stock
    and @flanges.size == strip.size
    and (every i, row in @flanges { row.flange == strip[i] })
    and are_bend_lines(@bends, strip, stock)
    // The blank is worked out from straights and curves, but the shop will check it this way.
    and @blank_length == @flanges.sum(row => row.outside) - @bends.sum(line => line.deduction)
}

// Each joint between two flanges has its line, in order.
spec fn are_bend_lines(lines: [BendLine], flanges: [Flange], stock: Stock) -> Bool {
  lines.size == flanges.size - 1
    and every i, line in lines { is_line_after(line, flanges, i, stock) }
}

// The shop would find a bend's mark by adding up the outsides as far as that bend, and taking off
// the earlier deductions and half of its own. That half may be rounded.
spec fn is_line_after(line: BendLine, flanges: [Flange], index: Int, stock: Stock) -> Bool {
  corner = flanges[..index + 1].sum(it => it.outside(stock))
    - bending.total_deduction(flanges[..index], stock)
  flanges[index].end == line.bend
    and line.deduction == line.bend.deduction(stock)
    and 0 <= line.mark * 2 - (corner * 2 - line.deduction) <= 0.0001
}

pub fn Layout.new(strip: [Flange], stock: Stock) -> Layout {
  proved require bending.is_strip(strip)
  proved require every flange in strip { flange.outside(stock) >= stock.least_flange }

  claim result.is_of(strip, stock)
  claim result.blank_length == bending.blank_length(strip, stock)

  Layout {
    stock,
    flanges: strip.map(flange => with_sizes(flange, stock)),
    bends: bend_lines(strip, stock),
    blank_length: bending.blank_length(strip, stock),
  }
}

fn with_sizes(flange: Flange, stock: Stock) -> SizedFlange {
  SizedFlange { flange, inside: flange.inside(stock), outside: flange.outside(stock) }
}

fn bend_lines(flanges: [Flange], stock: Stock) -> List<BendLine> {
  proved require bending.is_strip(flanges)

  claim are_bend_lines(result, flanges, stock)
  claim result.sum(line => line.deduction) == bending.total_deduction(flanges, stock)

  var lines = List<BendLine>(), used: Inches = 0
  for at, flange in flanges {
    invariant lines.size == min(at, flanges.size - 1)
    invariant every i, line in lines { is_line_after(line, flanges, i, stock) }
    invariant at == flanges.size
      or used
        == flanges[..at].sum(it => it.outside(stock))
          - bending.total_deduction(flanges[..at], stock)
          + (flanges[at].start?.setback(stock) else 0)

    bend = flange.end else continue
    used += flange.straight(stock)
    mark = used + bend.allowance(stock).div(2, :half_up)
    lines.push(BendLine { bend, deduction: bend.deduction(stock), mark })
    used += bend.allowance(stock)
  }

  lines
}
