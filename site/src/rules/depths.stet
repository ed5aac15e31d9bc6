// The cover or the recess that would work in place of one that's too deep for the shop's tools.
import ./bending { Part }
import ./inches { Inches, Length, down_to_tape, sixteenth }
import ./job { Job }
import ./sizes { has_workable_profile, is_ruled_out, lengthened, remedy_for, resized }

// The most cover, or the deepest recess, that the tools reach into at this wall or opening.
pub fn depth_limit(job: Job) -> Inches {
  require job.piece is not :guard(_)

  claim result.units % 625 == 0
  claim every size: Length {
    if size <= result { not with_depth(job, size).is_too_deep_anywhere() }
  }

  claim every size: Length {
    if size >= result + 0.0625 { with_depth(job, size).is_too_deep_anywhere() }
  }

  spare = with_depth(job, 1).spare_depth() else panic("only a guard has no channel")
  down_to_tape(1 + spare)
}

// The most that can be made at this wall or opening, once any short edges are lengthened. It's less
// than the tools' limit where a sheet's width runs out first.
pub fn greatest_depth(job: Job) -> Inches? {
  require job.piece is not :guard(_)

  spec shallow = with_depth(job, sixteenth)
  spec is_too_narrow = shallow.is_too_short_anywhere(:top) or shallow.is_too_short_anywhere(:floor)
  claim every size: Length {
    if result == size {
      has_workable_profile(with_depth(lengthened(shallow), size))
        and not is_too_narrow
        and not with_depth(job, size).is_too_deep_anywhere()
    }
  }

  claim every size: Length {
    if size.units % 625 == 0
        and not is_ruled_out(with_depth(lengthened(shallow), size), deep_part(job)) {
      is_too_narrow or (result is some(most) and size <= most)
    }
  }

  // No stock can bend a sixteenth, so its remedy has all the depths that would work.
  shallowest = with_depth(job, sixteenth)
  if shallowest.needs_more(:top) or shallowest.needs_more(:floor) { return none }

  :between(_, most) = try remedy_for(shallowest, deep_part(job)) else return none
  most
}

fn deep_part(job: Job) -> Part {
  if job.piece is :cap(_) { :leg } else { :side }
}

fn with_depth(job: Job, size: Length) -> Job { resized(job, deep_part(job), size) }
