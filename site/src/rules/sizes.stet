// The least size for a part or a run that's too short, allowing for any strap or end plate.
import ./bending { Flange, Part }
import ./formulas { is_too_short_anywhere }
import ./inches { Inches, Length, is_on_a_mark, up_to_tape }
import ./job { Job }
import ./questions { DripSize }
import ./resizing { resized, with_sizes }
import ./shop { Stock, least_length, least_plate }

// For a part that's too short, returns the least answer that makes it long enough.
pub fn least_size(job: Job, part: Part) -> Length? {
  claim (result is not none) == is_too_short_anywhere(job, part)
  claim if result is some(least) {
    is_choice(part, least) and every size: Length {
      if size >= least {
        not is_too_short_anywhere(resized(job, part, size), part)
      } else {
        not is_choice(part, size) or is_too_short_anywhere(resized(job, part, size), part)
      }
    }
  }

  if not job.has_short_flange_anywhere(part) { return none }

  Length(up_to_choice(part, exact_least(job, part)))
}

// The least answer that a part can have, whether or not it's on a tape's mark.
pub fn exact_least(job: Job, part: Part) -> Inches {
  claim max(result, 0) == formulas.needed(job, part)

  // A flange grows by as much as the answer that sizes it does, so any one size tells the rest.
  1 + shortfall(resized(job, part, 1), part)
}

// The most that a part lacks, in the piece, its strap or its plate.
fn shortfall(job: Job, part: Part) -> Inches {
  claim if resized(job, part, 1) == job { max(1 + result, 0) == formulas.needed(job, part) }

  grip = job.stock.least_flange
  var most =
    lack(job.piece.flanges(), part, grip, job.stock) else panic("resizing a part doesn't remove it")
  if job.strap() is some(strap) and lack(strap, part, grip, job.stock) is some(more) {
    most = max(most, more)
  }

  if job.plate() is some(plate)
      and lack([plate.width, plate.height], part, least_plate, job.stock) is some(more) {
    most = max(most, more)
  }

  most
}

fn lack(flanges: [Flange], part: Part, least: Inches, stock: Stock) -> Inches? {
  least - (try flanges.first_where(flange => flange.part == part)).outside(stock)
}

// A drip edge comes in set sizes, and the rest are advised by the marks on a tape.
pub spec fn is_choice(part: Part, size: Inches) -> Bool {
  if part == :drip {
    any drip: DripSize { drip.length == size }
  } else {
    is_on_a_mark(size)
  }
}

fn up_to_choice(part: Part, size: Inches) -> Inches {
  if part != :drip { return up_to_tape(size) }
  DripSize.all.first_where(drip => drip.length >= size)?.length
    else panic("every stock has a drip edge that it can bend")
}

// The job with each short part at its least size.
pub fn lengthened(job: Job) -> Job {
  claim every part: Part { not is_too_short_anywhere(result, part) }
  claim every part: Part {
    if least_size(job, part) is some(least) { resized(result, part, least) == result }
  }

  // A part that was long enough is left as it was.
  claim result == Job { ..job, piece: result.piece }
  claim every part: Part {
    formulas.sizes(result.piece, part) == formulas.sizes(job.piece, part)
      or is_too_short_anywhere(job, part)
  }

  claim match (job.piece, result.piece) {
    (:cap(_), :cap(_)) | (:guard(_), :guard(_)) => true
    (:liner(before), :liner(after)) =>
      after.clearance == before.clearance and (after.lip is none) == (before.lip is none)
    else => false
  }

  with_sizes(job, (part, given) => least_size(job, part) else given)
}

// The shortest wall, recess or corner that the brake can take a piece for.
pub fn least_run(job: Job) -> Inches {
  claim every run: Length {
    if run >= result { Job { ..job, run }.metal_run() >= 2 }
  }

  claim every run: Length {
    if run <= result - 0.0625 { Job { ..job, run }.metal_run() < 2 }
  }

  up_to_tape(job.run + least_length - job.metal_run())
}
