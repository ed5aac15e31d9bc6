// The cover or the recess that would work in place of one that's too deep for the shop's tools.
import ./bending { Part }
import ./formulas { has_workable_profile, is_ruled_out, is_too_short_anywhere }
import ./inches { Inches, Length, down_to_tape, is_on_a_mark, sixteenth }
import ./job { Job }
import ./ranges { range_for }
import ./resizing { resized }
import ./sizes { lengthened }

// The most cover, or the deepest recess, that the tools reach into at this wall or opening.
pub fn depth_limit(job: Job) -> Inches {
  require job.piece is not :guard(_)

  claim is_on_a_mark(result)
  claim every size: Length {
    if size <= result { not with_depth(job, size).is_too_deep_anywhere() }
  }

  claim every size: Length {
    if size >= result + 0.0625 { with_depth(job, size).is_too_deep_anywhere() }
  }

  spare = with_depth(job, 1).spare_depth() else panic("only a guard has no channel")
  down_to_tape(1 + spare)
}

// The most that can be made at this wall or opening, once any short edges are lengthened. It's less
// than the tools' limit where a sheet's width runs out first.
pub fn greatest_depth(job: Job) -> Inches? {
  require job.piece is not :guard(_)

  spec shallow = with_depth(job, sixteenth)
  spec is_too_narrow =
    is_too_short_anywhere(shallow, :top) or is_too_short_anywhere(shallow, :floor)
  claim every size: Length {
    if result == size {
      has_workable_profile(resized(lengthened(shallow), deep_part(job), size))
        and not is_too_narrow
        and not with_depth(job, size).is_too_deep_anywhere()
    }
  }

  claim every size: Length {
    if is_on_a_mark(size)
        and not is_ruled_out(resized(lengthened(shallow), deep_part(job), size), deep_part(job)) {
      is_too_narrow or (result is some(most) and size <= most)
    }
  }

  // No stock can bend a sixteenth, so its range has all the depths that would work.
  shallowest = with_depth(job, sixteenth)
  if shallowest.has_short_flange_anywhere(:top) or shallowest.has_short_flange_anywhere(:floor) {
    return none
  }

  prove if lengthened(shallowest) returns bendable {
    formulas.sizes(bendable.piece, :top) == formulas.sizes(job.piece, :top)
      and formulas.sizes(bendable.piece, :floor) == formulas.sizes(job.piece, :floor)
  }

  most_advised(shallowest, deep_part(job))
}

fn most_advised(job: Job, part: Part) -> Inches? {
  proved require is_too_short_anywhere(job, part) and part != :drip

  claim every size: Length {
    if result == size { has_workable_profile(resized(lengthened(job), part, size)) }
  }

  claim every size: Length {
    if is_on_a_mark(size) and not is_ruled_out(resized(lengthened(job), part, size), part) {
      result is some(most) and size <= most
    }
  }

  :between(_, most) = try range_for(job, part) else return none
  most
}

fn deep_part(job: Job) -> Part {
  if job.piece is :cap(_) { :leg } else { :side }
}

fn with_depth(job: Job, size: Length) -> Job { resized(job, deep_part(job), size) }
