// The sizes that would work in place of one that's too short to bend. A size only works if it
// suits the job's strap and end plate as well as its piece.
import ./answers { Answers }
import ./bending { Flange, Part }
import ./formulas { is_too_short_anywhere }
import ./inches { Inches, Length, down_to_tape, up_to_tape }
import ./job { Job }
import ./pieces { Cap, Guard, Liner, Piece }
import ./questions { DripSize, Measure }
import ./shop { Stock, depth_per_width, least_length, least_plate, sheet_width }

// `too_wide` means that even the least size takes the blank past a sheet's width. `too_deep` means
// that it leaves the channel too deep, as does any other size that fits a sheet.
pub type Remedy =
  | between(least: Length, most: Inches)
  | too_wide(least: Length)
  | too_deep(least: Length)

// Each remedy leaves room for the job's other short parts to be lengthened too.
pub fn remedy_for(job: Job, part: Part) -> Remedy? {
  claim (result is not none) == is_too_short_anywhere(job, part)
  claim if result is some(:too_wide(least) | :too_deep(least)) { least_size(job, part) == least }

  // Whoever follows the advice isn't then told that a flange is too short, the channel too deep or
  // the blank too wide.
  claim if result is some(:between(least, most)) {
    least <= most and every size: Length {
      if least <= size <= most { has_workable_profile(resized(lengthened(job), part, size)) }
    }
  }

  // Nothing that would work is left out.
  claim if result is some(remedy) {
    every size: Length {
      if is_choice(part, size) and not is_ruled_out(resized(lengthened(job), part, size), part) {
        remedy is :between(least, most) and least <= size <= most
      }
    }
  }

  claim if result is some(:too_wide(_)) { formulas.widest_blank(lengthened(job)) > 48 }
  claim if result is some(:too_deep(_)) { lengthened(job).is_too_deep_anywhere() }

  least = try least_size(job, part)
  bendable = lengthened(job)

  remedy_from(bendable, part, least)
}

// Which sizes would work, from the least that the brake can grip upward.
fn remedy_from(job: Job, part: Part, least: Length) -> Remedy {
  proved require every other: Part { not is_too_short_anywhere(job, other) }
  proved require resized(job, part, least) == job
  proved require formulas.copies(job.piece, part) > 0 and is_choice(part, least)

  claim match result {
    :between(from, most) => from <= most and every size: Length {
      if from <= size <= most { has_workable_profile(resized(job, part, size)) }
    }
    :too_wide(needed) => needed == least and formulas.widest_blank(job) > 48
    :too_deep(needed) => needed == least and job.is_too_deep_anywhere()
  }

  claim every size: Length {
    if size >= least and is_choice(part, size) and not is_too_large(resized(job, part, size)) {
      result is :between(from, most) and from <= size <= most
    }
  }

  proof growing_lengthens(job, part, least)
  if job.widest_blank() > sheet_width { return :too_wide(least) }

  start = size_to_reach_in(job, part, least) else return :too_deep(least)
  opened = resized(job, part, start)
  prove every size: Length { resized(opened, part, size) == resized(job, part, size) }
  proof growing_lengthens(opened, part, start)
  if opened.widest_blank() > sheet_width { return :too_deep(least) }

  :between(start, greatest_size(opened, part, start))
}

// The least that a part can grow to for the tools to reach in. Only a top or a floor can help.
fn size_to_reach_in(job: Job, part: Part, given: Length) -> Length? {
  proved require not is_too_short_anywhere(job, part) and resized(job, part, given) == job
  proved require formulas.copies(job.piece, part) > 0 and is_choice(part, given)

  claim if result is some(least) {
    least >= given
      and is_choice(part, least)
      and not resized(job, part, least).is_too_deep_anywhere()
  }

  claim if result != given { job.is_too_deep_anywhere() }
  claim every size: Length {
    if size >= given
        and is_choice(part, size)
        and not resized(job, part, size).is_too_deep_anywhere() {
      result is some(least) and least <= size
    }
  }

  spare = job.spare_depth() else return given
  if spare >= 0 { return given }
  if part is not (:top | :floor) { return none }
  Length(up_to_tape(given + Inches.units((-spare.units).ceil_div(depth_per_width))))
}

// How far a part can grow from the size that it has, before the blank is wider than a sheet or the
// channel is too deep.
fn greatest_size(job: Job, part: Part, given: Length) -> Inches {
  proved require has_workable_profile(job) and resized(job, part, given) == job
  proved require formulas.copies(job.piece, part) > 0 and is_choice(part, given)

  claim result >= given
  claim every size: Length {
    if given <= size <= result { has_workable_profile(resized(job, part, size)) }
  }

  claim every size: Length {
    if size > result and is_choice(part, size) { is_too_large(resized(job, part, size)) }
  }

  spare = sheet_width - job.widest_blank()
  count = job.piece.flanges().count(flange => flange.part == part)
  var growth = Inches.units(spare.units / count)
  if part is :leg | :side and job.spare_depth() is some(depth) { growth = min(growth, depth) }
  limit = given + growth

  proof formulas.copies_agree(job.piece, part)
  prove every size: Length {
    if given <= size <= limit { has_workable_profile(resized(job, part, size)) }
  } by {
    growing_uses_spare_metal(job, part, given, size)
    growing_uses_spare_depth(job, part, given, size)
  }

  prove every size: Length {
    if size > limit { is_too_large(resized(job, part, size)) }
  } by {
    growing_uses_spare_metal(job, part, given, size)
  }

  down_to_choice(part, limit)
}

proof fn growing_lengthens(job: Job, part: Part, given: Length) {
  require resized(job, part, given) == job

  claim every size: Length {
    if size >= given { is_no_shorter(resized(job, part, size), job) }
  }

  prove every size: Length {
    if size >= given { is_no_shorter(resized(job, part, size), job) }
  } by {
    growing_uses_spare_metal(job, part, given, size)
  }
}

spec fn is_no_shorter(grown: Job, job: Job) -> Bool {
  formulas.widest_blank(grown) >= formulas.widest_blank(job) and every part: Part {
    is_too_short_anywhere(job, part) or not is_too_short_anywhere(grown, part)
  }
}

proof fn growing_uses_spare_depth(job: Job, part: Part, given: Length, size: Length) {
  claim if resized(job, part, given) == job and size >= given and has_workable_profile(job) {
    resized(job, part, size).is_too_deep_anywhere()
      == (part is :leg | :side
        and formulas.copies(job.piece, part) > 0
        and size - given > formulas.spare_depth(job))
  }
}

proof fn growing_uses_spare_metal(job: Job, part: Part, given: Length, size: Length) {
  spec grown = resized(job, part, size)
  spec is_growing = resized(job, part, given) == job and size >= given
  claim if is_growing {
    every other: Part {
      is_too_short_anywhere(job, other) or not is_too_short_anywhere(grown, other)
    }
  }

  claim if is_growing {
    formulas.widest_blank(grown)
      == formulas.widest_blank(job) + (size - given) * formulas.copies(job.piece, part)
  }
}

pub spec fn has_workable_profile(job: Job) -> Bool {
  formulas.widest_blank(job) <= 48
    and not job.is_too_deep_anywhere()
    and every part: Part { not is_too_short_anywhere(job, part) }
}

// So advice that leads to such a profile leads to a sheet.
pub proof fn a_workable_profile_can_be_made(job: Job) {
  claim if job.widest_blank() returns _ {
    job.can_be_made() == (has_workable_profile(job) and job.metal_run() >= 2)
  }

  formulas.agree_with(job)
}

pub spec fn is_ruled_out(job: Job, part: Part) -> Bool {
  is_too_short_anywhere(job, part) or is_too_large(job)
}

spec fn is_too_large(job: Job) -> Bool {
  formulas.widest_blank(job) > 48 or job.is_too_deep_anywhere()
}

// How much has to come off the blank, once every part is long enough, for it to fit a sheet.
pub fn excess_width(job: Job) -> Inches {
  claim 48 - 0.0625 < lengthened(job).widest_blank() - result <= 48

  up_to_tape(lengthened(job).widest_blank() - sheet_width)
}

// The shortest wall, recess or corner that the brake can take a piece for.
pub fn least_run(job: Job) -> Inches {
  claim every run: Length {
    if run >= result { Job { ..job, run }.metal_run() >= 2 }
  }

  claim every run: Length {
    if run <= result - 0.0625 { Job { ..job, run }.metal_run() < 2 }
  }

  up_to_tape(job.run + least_length - job.metal_run())
}

// For a part that's too short, returns the least answer that makes it long enough.
pub fn least_size(job: Job, part: Part) -> Length? {
  claim (result is not none) == is_too_short_anywhere(job, part)
  claim if result is some(least) {
    is_choice(part, least) and every size: Length {
      if size >= least {
        not is_too_short_anywhere(resized(job, part, size), part)
      } else {
        not is_choice(part, size) or is_too_short_anywhere(resized(job, part, size), part)
      }
    }
  }

  if not job.has_short_flange_anywhere(part) { return none }

  Length(up_to_choice(part, exact_least(job, part)))
}

// The least answer that a part can have, whether or not it's on a tape's mark.
pub fn exact_least(job: Job, part: Part) -> Inches {
  claim max(result, 0) == formulas.needed(job, part)

  // A flange grows by as much as the answer that sizes it does, so any one size tells the rest.
  1 + shortfall(resized(job, part, 1), part)
}

// The most that a part lacks, in the piece, its strap or its plate.
fn shortfall(job: Job, part: Part) -> Inches {
  claim if resized(job, part, 1) == job { max(1 + result, 0) == formulas.needed(job, part) }

  grip = job.stock.least_flange
  var most =
    lack(job.piece.flanges(), part, grip, job.stock) else panic("resizing a part doesn't remove it")
  if job.strap() is some(strap) and lack(strap, part, grip, job.stock) is some(more) {
    most = max(most, more)
  }

  if job.plate() is some(plate)
      and lack([plate.width, plate.height], part, least_plate, job.stock) is some(more) {
    most = max(most, more)
  }

  most
}

fn lack(flanges: [Flange], part: Part, least: Inches, stock: Stock) -> Inches? {
  least - (try flanges.first_where(flange => flange.part == part)).outside(stock)
}

// A drip edge comes in set sizes, and the rest are advised by the marks on a tape.
spec fn is_choice(part: Part, size: Inches) -> Bool {
  if part == :drip {
    any drip: DripSize { drip.length == size }
  } else {
    size.units % 625 == 0
  }
}

fn up_to_choice(part: Part, size: Inches) -> Inches {
  if part != :drip { return up_to_tape(size) }
  DripSize.all.first_where(drip => drip.length >= size)?.length
    else panic("every stock has a drip edge that it can bend")
}

fn down_to_choice(part: Part, size: Inches) -> Inches {
  claim is_choice(part, result) and result <= size
  claim every other: Length {
    if result < other <= size { not is_choice(part, other) }
  }

  if part != :drip { return down_to_tape(size) }
  DripSize.all.last_where(drip => drip.length <= size)?.length
    else panic("the least drip edge that works has room")
}

// The job with each short part at its least size.
pub fn lengthened(job: Job) -> Job {
  claim every part: Part { not is_too_short_anywhere(result, part) }
  claim every part: Part {
    if least_size(job, part) is some(least) { resized(result, part, least) == result }
  }

  // A part that was long enough is left as it was.
  claim result == Job { ..job, piece: result.piece }
  claim every part: Part {
    formulas.sizes(result.piece, part) == formulas.sizes(job.piece, part)
      or is_too_short_anywhere(job, part)
  }

  claim match (job.piece, result.piece) {
    (:cap(_), :cap(_)) | (:guard(_), :guard(_)) => true
    (:liner(before), :liner(after)) =>
      after.clearance == before.clearance and (after.lip is none) == (before.lip is none)
    else => false
  }

  with_sizes(job, (part, given) => least_size(job, part) else given)
}

pub fn resized(job: Job, part: Part, size: Length) -> Job {
  with_sizes(job, (other, given) => if other == part { size } else { given })
}

fn with_sizes(job: Job, size_of: fn(Part, Length) -> Length) -> Job {
  piece: Piece = match job.piece {
    :cap(cap) => :cap(Cap {
      wall_width: size_of(:top, cap.wall_width),
      cover: size_of(:leg, cap.cover),
      front_drip: cap.front_drip.map(given => size_of(:drip, given)),
      back_drip: cap.back_drip.map(given => size_of(:drip, given)),
    })
    :liner(liner) => :liner(Liner {
      opening: size_of(:floor, liner.opening),
      depth: size_of(:side, liner.depth),
      clearance: liner.clearance,
      lip: liner.lip.map(given => size_of(:lip, given)),
    })
    :guard(guard) => :guard(Guard {
      corner: guard.corner,
      left: size_of(:left_wing, guard.left),
      right: size_of(:right_wing, guard.right),
    })
  }

  Job { ..job, piece }
}

// Drip edges and tabs come in set sizes, so nothing is measured for them.
pub table measure_for(part: Part) -> Measure? {
  :top        => :wall_width
  :leg        => :cover
  :drip       => none
  :floor      => :opening
  :side       => :depth
  :lip        => :lip
  :left_wing  => :left_cover
  :right_wing => :right_cover
  :tab        => none
}

// Resizing a part is just what the customer does by answering the question that the advice names.
pub proof fn an_answer_resizes_its_part(answers: Answers, part: Part, typed: Text, drip: DripSize) {
  claim if answers.job() is some(job)
      and measure_for(part) is some(measure)
      and answers.after(:measure(measure, typed)).length(measure) is some(size) {
    answers.after(:measure(measure, typed)).job() == resized(job, part, size)
  }

  claim if answers.job() is some(job) {
    answers.after(:drip_size(drip)).job() == resized(job, :drip, drip.length)
  }
}
