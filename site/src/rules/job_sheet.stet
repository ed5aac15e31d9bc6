// The figures that the shop works from.
import ./inches { Inches }
import ./job { Job }
import ./layout { Layout }
import ./shop { brake_length }

// Only `JobSheet.of` can make one, so no view can show a sheet for a job that has a snag.
pub type JobSheet {
  pub readonly job: Job,
  pub readonly piece: Layout,
  pub readonly sections: Sections,
}
  claim @piece.is_of(@job.piece.flanges(), @job.stock)
  claim not @job.is_too_deep()
  claim @piece.blank_length <= 48 and 2 <= @sections.length <= 120
  // Butted together, the sections come to within a thousandth of what they have to cover, and are
  // never longer. One section fewer wouldn't fit the brake.
  claim 0 <= run_to_cover(@job) - @sections.length * @sections.count < 0.001
  claim brake_length * (@sections.count - 1) < run_to_cover(@job)

// A cap or a guard goes from end to end, and a liner stops short of each by its clearance.
spec fn run_to_cover(job: Job) -> Inches {
  match job.piece {
    :cap(_) | :guard(_) => job.run
    :liner(liner) => job.run - liner.clearance * 2
  }
}

pub fn JobSheet.of(job: Job) -> JobSheet? {
  claim (result is not none) == job.can_be_made()
  claim if result is some(sheet) { sheet.job == job }
  claim if result is some(sheet) { sheet.sections.length * sheet.sections.count <= job.run }

  if not job.snags().is_empty() { return none }
  JobSheet {
    job,
    piece: Layout(job.piece.flanges(), job.stock),
    sections: Sections.of(job.metal_run()),
  }
}

pub fn JobSheet.blank_count(self) -> Int {
  // There's metal for every wall, recess or corner that was ordered, and no piece left over.
  claim 0 <= run_to_cover(@job) * @job.quantity - @sections.length * result < 0.1

  @job.quantity * @sections.count
}

// A run that's too long for the brake is made in equal sections, which butt together.
pub data Sections { count: Int, length: Inches }

fn Sections.of(run: Inches) -> Sections {
  require run > 0

  // They're as few as possible, never longer than the run, and short of it only by rounding.
  claim brake_length * (result.count - 1) < run
  claim result.length * result.count <= run < (result.length + 0.0001) * result.count

  count = run.units.ceil_div(brake_length.units)
  Sections { count, length: Inches.units(run.units / count) }
}
