// The figures that the shop works from.
import ./fittings { strap_for }
import ./formulas
import ./inches { Inches, inch, longest_length }
import ./job { Job }
import ./layout { BendLine, Layout }
import ./shop { brake_length, joint_gap }

pub data PlateLayout { across: Layout, down: Layout }

// The three tabs are alike, so each has this line, with its mark taken from the tab's own edge.
pub fn PlateLayout.tab_bend(self) -> BendLine { @down.bends[0] }

// Only `JobSheet.of` can make one, so no view can show a sheet for a job that has a snag.
pub type JobSheet {
  pub readonly job: Job,
  pub readonly piece: Layout,
  pub readonly sections: Sections,
  pub readonly strap: Layout?,
  pub readonly plate: PlateLayout?,
}
  claim @piece.is_of(@job.piece.flanges(), @job.stock)
  claim not @job.is_too_deep_anywhere()
  claim @piece.blank_length == formulas.piece_blank(@job)
  claim @piece.blank_length <= 48
  claim 2 <= @sections.length <= 120 and 2 <= @sections.last <= 120
  claim (@strap is not none) == @job.has_straps()
  claim if @strap is some(strap) {
    strap.is_of(strap_for(@job.piece, @job.stock), @job.stock) and strap.blank_length <= 48
  }
  claim (@plate is not none) == (@job.ends != :both_open and @job.piece is not :guard(_))
  claim if @plate is some(layout) {
    @job.plate() is some(plate)
      and plate.width.outside(@job.stock) >= 2
      and plate.height.outside(@job.stock) >= 2
      and layout.across.is_of(plate.across(@job.stock), @job.stock)
      and layout.down.is_of(plate.down(@job.stock), @job.stock)
  }
  // With their gaps, the sections come to exactly what they have to cover. One section fewer
  // wouldn't fit the brake.
  claim @job.metal_run() > 0 and @sections == sections_for(@job)
  claim @sections.gap == if @strap is none { 0 } else { 0.25 }
  claim @sections.count >= if @strap is none { 1 } else { 2 }
  claim @sections.span() == run_to_cover(@job)
  claim brake_length * (@sections.count - 1) + @sections.gap * (@sections.count - 2)
    < run_to_cover(@job)
  claim @sections.is_in_whole_inches(run_to_cover(@job))

// A cap or a guard goes from end to end, and a liner stops short of each by its clearance.
spec fn run_to_cover(job: Job) -> Inches {
  match job.piece {
    :cap(_) | :guard(_) => job.run
    :liner(liner) => job.run - liner.clearance * 2
  }
}

pub fn JobSheet.of(job: Job) -> JobSheet? {
  claim (result is not none) == job.can_be_made()
  claim if result is some(sheet) { sheet.job == job }

  if not job.snags().is_empty() { return none }
  proof formulas.blank_adds_up(job)
  proof formulas.strap_adds_up(job)
  JobSheet {
    job,
    piece: Layout(job.piece.flanges(), job.stock),
    sections: sections_for(job),
    strap: job.strap().map(strap => Layout(strap, job.stock)),
    plate: job.plate().map(plate => PlateLayout {
      across: Layout(plate.across(job.stock), job.stock),
      down: Layout(plate.down(job.stock), job.stock),
    }),
  }
}

// How many of the piece's blanks to cut to one length, for the whole quantity.
pub data Cut { count: Int, length: Inches }

// The second cut, if there is one, is of each run's last section.
pub fn JobSheet.cuts(self) -> List<Cut> {
  // There's metal for every wall, recess or corner that was ordered, and none left over.
  spec gaps = joint_gap * @strap_count()
  claim result.sum(cut => cut.length.units * cut.count) + gaps.units
    == run_to_cover(@job).units * @job.quantity
  claim result.sum(cut => cut.count) == @job.quantity * @sections.count
  claim every cut in result { cut.count > 0 and 2 <= cut.length <= 120 }

  claim result.size == if @sections.last == @sections.length { 1 } else { 2 }
  claim result[0].length == @sections.length
  claim if result.size == 2 {
    result[1] == Cut { count: @job.quantity, length: @sections.last }
  }

  Sections { count, length, last, .. } = @sections
  if last == length { return [Cut { count: @job.quantity * count, length }] }
  [Cut { count: @job.quantity * (count - 1), length }, Cut { count: @job.quantity, length: last }]
}

pub fn JobSheet.strap_count(self) -> Int {
  // There's one for each gap, and the sheet says how to make them just when there are some.
  claim result == if @sections.gap > 0 { @job.quantity * (@sections.count - 1) } else { 0 }
  claim (result > 0) == (@strap is not none)

  if @strap is none { 0 } else { @job.quantity * (@sections.count - 1) }
}

pub fn JobSheet.plate_count(self) -> Int {
  claim @job.piece is :guard(_)
    or result == match @job.ends {
      :both_open => 0
      :one_closed => @job.quantity
      :both_closed => @job.quantity * 2
    }

  claim (result > 0) == (@plate is not none)

  if @plate is none { 0 } else { @job.quantity * @job.ends.plates }
}

// A run that's too long for the brake is made in sections, of which all but the last are `length`
// long. A run of one section has its length in both fields. Butted ones have a gap of 0.
pub data Sections { count: Int, length: Inches, last: Inches, gap: Inches = 0 }

spec fn Sections.span(self) -> Inches { (@length + @gap) * (@count - 1) + @last }

// All but the last are the whole inch that's nearest to an equal share, with a half going up.
// They're an inch longer just where the last would then be too long for the brake.
spec fn Sections.is_in_whole_inches(self, run: Inches) -> Bool {
  opaque
  if @count == 1 { return @length == run and @last == run }
  metal = run - @gap * (@count - 1)
  nearest = Inches.units((metal.units + 5000 * @count) / (10_000 * @count) * 10_000)
  @length == if metal - nearest * (@count - 1) <= 120 { nearest } else { nearest + 1 }
}

pub fn sections_for(job: Job) -> Sections {
  proved require job.metal_run() > 0

  Sections.of(job.metal_run(), if job.has_straps() { joint_gap } else { 0 })
}

fn Sections.of(run: Inches, gap: Inches) -> Sections {
  proved require 0 < run <= longest_length and (gap == 0 or gap == joint_gap)

  // They're as few as possible, and make up the run exactly.
  claim result.gap == gap
  claim brake_length * (result.count - 1) + gap * (result.count - 2) < run
  claim result.span() == run
  claim min(run, 2) <= result.length <= 120 and min(run, 2) <= result.last <= 120
  claim result.is_in_whole_inches(run)

  if run <= brake_length { return Sections { count: 1, length: run, last: run, gap } }

  // Every section but the last has a gap after it.
  count = (run + gap).units.ceil_div((brake_length + gap).units)
  metal = run - gap * (count - 1)
  var length = inch * Inches.units(metal.units / count).to_int(:half_up)

  // All that's rounded off the others goes to the last, which still has to fit the brake.
  if metal - length * (count - 1) > brake_length { length += inch }
  Sections { count, length, last: metal - length * (count - 1), gap }
}
