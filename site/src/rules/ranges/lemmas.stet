// What growing one part does to a job's limits, for the proofs about ranges.
part of ranges

proof fn growing_lengthens(job: Job, part: Part, given: Length) {
  require resized(job, part, given) == job

  claim every size: Length {
    if size >= given { is_no_shorter(resized(job, part, size), job) }
  }

  prove every size: Length {
    if size >= given { is_no_shorter(resized(job, part, size), job) }
  } by {
    growing_uses_spare_metal(job, part, given, size)
  }
}

spec fn is_no_shorter(grown: Job, job: Job) -> Bool {
  formulas.widest_blank(grown) >= formulas.widest_blank(job) and every part: Part {
    is_too_short_anywhere(job, part) or not is_too_short_anywhere(grown, part)
  }
}

proof fn growing_uses_spare_depth(job: Job, part: Part, given: Length, size: Length) {
  claim if resized(job, part, given) == job and size >= given and has_workable_profile(job) {
    resized(job, part, size).is_too_deep_anywhere()
      == (part is :leg | :side
        and formulas.copies(job.piece, part) > 0
        and size - given > formulas.spare_depth(job))
  }
}

proof fn growing_uses_spare_metal(job: Job, part: Part, given: Length, size: Length) {
  spec grown = resized(job, part, size)
  spec is_growing = resized(job, part, given) == job and size >= given
  claim if is_growing {
    every other: Part {
      is_too_short_anywhere(job, other) or not is_too_short_anywhere(grown, other)
    }
  }

  claim if is_growing {
    formulas.widest_blank(grown)
      == formulas.widest_blank(job) + (size - given) * formulas.copies(job.piece, part)
  }
}
