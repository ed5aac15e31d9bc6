// The range of sizes that would work in place of one that's too short to bend. A size only works if
// it suits the job's strap and end plate as well as its piece.
import ./bending { Part }
import ./formulas { has_workable_profile, is_ruled_out, is_too_large, is_too_short_anywhere }
import ./inches { Inches, Length, down_to_tape, up_to_tape }
import ./job { Job }
import ./questions { DripSize }
import ./resizing { resized }
import ./shop { depth_per_width, sheet_width }
import ./sizes { is_choice, least_size, lengthened }

part ranges/lemmas

// `too_wide` means that even the least size takes the blank past a sheet's width. `too_deep` means
// that it leaves the channel too deep, as does any other size that fits a sheet.
pub type SizeRange =
  | between(least: Length, most: Inches)
  | too_wide(least: Length)
  | too_deep(least: Length)

// Each range leaves room for the job's other short parts to be lengthened too.
pub fn range_for(job: Job, part: Part) -> SizeRange? {
  claim (result is not none) == is_too_short_anywhere(job, part)
  claim if result is some(:too_wide(least) | :too_deep(least)) { least_size(job, part) == least }

  // Whoever follows the advice isn't then told that a flange is too short, the channel too deep or
  // the blank too wide.
  claim if result is some(:between(least, most)) {
    least <= most and every size: Length {
      if least <= size <= most { has_workable_profile(resized(lengthened(job), part, size)) }
    }
  }

  // Nothing that would work is left out.
  claim if result is some(range) {
    every size: Length {
      if is_choice(part, size) and not is_ruled_out(resized(lengthened(job), part, size), part) {
        range is :between(least, most) and least <= size <= most
      }
    }
  }

  claim if result is some(:too_wide(_)) { formulas.widest_blank(lengthened(job)) > 48 }
  claim if result is some(:too_deep(_)) { lengthened(job).is_too_deep_anywhere() }

  least = try least_size(job, part)
  range_from(lengthened(job), part, least)
}

// Which sizes would work, from the least that the brake can grip upward.
fn range_from(job: Job, part: Part, least: Length) -> SizeRange {
  proved require every other: Part { not is_too_short_anywhere(job, other) }
  proved require resized(job, part, least) == job
  proved require formulas.copies(job.piece, part) > 0 and is_choice(part, least)

  claim match result {
    :between(from, most) => from <= most and every size: Length {
      if from <= size <= most { has_workable_profile(resized(job, part, size)) }
    }
    :too_wide(needed) => needed == least and formulas.widest_blank(job) > 48
    :too_deep(needed) => needed == least and job.is_too_deep_anywhere()
  }

  claim every size: Length {
    if size >= least and is_choice(part, size) and not is_too_large(resized(job, part, size)) {
      result is :between(from, most) and from <= size <= most
    }
  }

  proof growing_lengthens(job, part, least)
  if job.widest_blank() > sheet_width { return :too_wide(least) }

  start = size_to_reach_in(job, part, least) else return :too_deep(least)
  opened = resized(job, part, start)
  prove every size: Length { resized(opened, part, size) == resized(job, part, size) }
  proof growing_lengthens(opened, part, start)
  if opened.widest_blank() > sheet_width { return :too_deep(least) }

  :between(start, greatest_size(opened, part, start))
}

// The least that a part can grow to for the tools to reach in. Only a top or a floor can help.
fn size_to_reach_in(job: Job, part: Part, given: Length) -> Length? {
  proved require not is_too_short_anywhere(job, part) and resized(job, part, given) == job
  proved require formulas.copies(job.piece, part) > 0 and is_choice(part, given)

  claim if result is some(least) {
    least >= given
      and is_choice(part, least)
      and not resized(job, part, least).is_too_deep_anywhere()
  }

  claim if result != given { job.is_too_deep_anywhere() }
  claim every size: Length {
    if size >= given
        and is_choice(part, size)
        and not resized(job, part, size).is_too_deep_anywhere() {
      result is some(least) and least <= size
    }
  }

  spare = job.spare_depth() else return given
  if spare >= 0 { return given }
  if part is not (:top | :floor) { return none }
  Length(up_to_tape(given + Inches.units((-spare.units).ceil_div(depth_per_width))))
}

// How far a part can grow from the size that it has, before the blank is wider than a sheet or the
// channel is too deep.
fn greatest_size(job: Job, part: Part, given: Length) -> Inches {
  proved require has_workable_profile(job) and resized(job, part, given) == job
  proved require formulas.copies(job.piece, part) > 0 and is_choice(part, given)

  claim result >= given
  claim every size: Length {
    if given <= size <= result { has_workable_profile(resized(job, part, size)) }
  }

  claim every size: Length {
    if size > result and is_choice(part, size) { is_too_large(resized(job, part, size)) }
  }

  spare = sheet_width - job.widest_blank()
  count = job.piece.flanges().count(flange => flange.part == part)
  var growth = Inches.units(spare.units / count)
  if part is :leg | :side and job.spare_depth() is some(depth) { growth = min(growth, depth) }
  limit = given + growth

  proof formulas.copies_agree(job.piece, part)
  prove every size: Length {
    if given <= size <= limit { has_workable_profile(resized(job, part, size)) }
  } by {
    growing_uses_spare_metal(job, part, given, size)
    growing_uses_spare_depth(job, part, given, size)
  }

  prove every size: Length {
    if size > limit { is_too_large(resized(job, part, size)) }
  } by {
    growing_uses_spare_metal(job, part, given, size)
  }

  down_to_choice(part, limit)
}

fn down_to_choice(part: Part, size: Inches) -> Inches {
  claim is_choice(part, result) and result <= size
  claim every other: Length {
    if result < other <= size { not is_choice(part, other) }
  }

  if part != :drip { return down_to_tape(size) }
  DripSize.all.last_where(drip => drip.length <= size)?.length
    else panic("the least drip edge that works has room")
}
