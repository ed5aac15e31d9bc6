// The figures that the shop works from.
import ./bending { Bend, Flange }
import ./inches { Inches }
import ./job { Job }
import ./shop { Stock, brake_length }

pub data SizedFlange { flange: Flange, inside: Inches, outside: Inches }

// `mark` is the distance from the blank's first edge to the middle of the bend.
pub data BendLine { bend: Bend, deduction: Inches, mark: Inches }

// Only `JobSheet.of` can make one, so no view can show a sheet for a job that has a snag.
pub type JobSheet {
  pub readonly job: Job,
  pub readonly flanges: List<SizedFlange>,
  pub readonly bends: List<BendLine>,
  pub readonly blank_length: Inches,
  pub readonly sections: Sections,
}
  // Its rows are the job's flanges, at their sizes in the job's stock.
  claim @flanges.map(row => row.flange) == @job.piece.flanges()
  claim every row in @flanges {
    row.inside == row.flange.inside(@job.stock) and row.outside == row.flange.outside(@job.stock)
  }
  claim every row in @flanges { row.outside >= @job.stock.least_flange }
  claim every row in @flanges { 0 < row.inside < row.outside }
  claim not @job.is_too_deep()
  claim are_bend_lines(@bends, @job.piece.flanges(), @job.stock)
  claim @blank_length <= 48 and 2 <= @sections.length <= 120
  // Butted together, the sections come to within a thousandth of what they have to cover, and are
  // never longer. One section fewer wouldn't fit the brake.
  claim 0 <= run_to_cover(@job) - @sections.length * @sections.count < 0.001
  claim brake_length * (@sections.count - 1) < run_to_cover(@job)

// Each joint between two flanges has its line, in order.
spec fn are_bend_lines(lines: [BendLine], flanges: [Flange], stock: Stock) -> Bool {
  lines.size == flanges.size - 1
    and every i, line in lines { is_line_after(line, flanges, i, stock) }
}

// The shop would find a bend's mark by adding up the outsides as far as that bend, and taking off
// the earlier deductions and half of its own. That half may be rounded.
spec fn is_line_after(line: BendLine, flanges: [Flange], index: Int, stock: Stock) -> Bool {
  corner = flanges[..index + 1].sum(it => it.outside(stock))
    - bending.total_deduction(flanges[..index], stock)
  flanges[index].end == line.bend
    and line.deduction == line.bend.deduction(stock)
    and 0 <= line.mark * 2 - (corner * 2 - line.deduction) <= 0.0001
}

// A cap or a guard goes from end to end, and a liner stops short of each by its clearance.
spec fn run_to_cover(job: Job) -> Inches {
  match job.piece {
    :cap(_) | :guard(_) => job.run
    :liner(liner) => job.run - liner.clearance * 2
  }
}

pub fn JobSheet.of(job: Job) -> JobSheet? {
  claim (result is not none) == job.can_be_made()
  claim if result is some(sheet) { sheet.job == job }
  claim if result is some(sheet) { sheet.sections.length * sheet.sections.count <= job.run }

  // The blank is worked out from straights and curves, but the shop will check it this way.
  claim if result is some(sheet) {
    sheet.blank_length
      == sheet.flanges.sum(row => row.outside) - sheet.bends.sum(line => line.deduction)
  }

  if not job.snags().is_empty() { return none }
  strip = job.piece.flanges()
  JobSheet {
    job,
    flanges: strip.map(flange => with_sizes(flange, job.stock)),
    bends: bend_lines(strip, job.stock),
    blank_length: job.blank_length(),
    sections: Sections.of(job.metal_run()),
  }
}

pub fn JobSheet.blank_count(self) -> Int {
  // There's metal for every wall, recess or corner that was ordered, and no piece left over.
  claim 0 <= run_to_cover(@job) * @job.quantity - @sections.length * result < 0.1

  @job.quantity * @sections.count
}

fn with_sizes(flange: Flange, stock: Stock) -> SizedFlange {
  SizedFlange { flange, inside: flange.inside(stock), outside: flange.outside(stock) }
}

fn bend_lines(flanges: [Flange], stock: Stock) -> List<BendLine> {
  proved require bending.is_strip(flanges)

  claim are_bend_lines(result, flanges, stock)
  claim result.sum(line => line.deduction) == bending.total_deduction(flanges, stock)

  var lines = List<BendLine>(), used: Inches = 0
  for at, flange in flanges {
    invariant lines.size == min(at, flanges.size - 1)
    invariant every i, line in lines { is_line_after(line, flanges, i, stock) }
    invariant at == flanges.size
      or used
        == flanges[..at].sum(it => it.outside(stock))
          - bending.total_deduction(flanges[..at], stock)
          + (flanges[at].start?.setback(stock) else 0)

    bend = flange.end else continue
    used += flange.straight(stock)
    mark = used + bend.allowance(stock).div(2, :half_up)
    lines.push(BendLine { bend, deduction: bend.deduction(stock), mark })
    used += bend.allowance(stock)
  }

  lines
}

// A run that's too long for the brake is made in equal sections, which butt together.
pub data Sections { count: Int, length: Inches }

fn Sections.of(run: Inches) -> Sections {
  require run > 0

  // They're as few as possible, never longer than the run, and short of it only by rounding.
  claim brake_length * (result.count - 1) < run
  claim result.length * result.count <= run < (result.length + 0.0001) * result.count

  count = run.units.ceil_div(brake_length.units)
  Sections { count, length: Inches.units(run.units / count) }
}
