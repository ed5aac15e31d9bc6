// What a customer can give up to bring a blank within a sheet, and a channel within the tools'
// reach. It's never any of their object.
import ./bending { Part }
import ./formulas { has_workable_profile }
import ./inches { Inches, Length, sixteenth, up_to_tape }
import ./job { Job }
import ./pieces { Cap, Guard, Liner, Piece }
import ./shop { sheet_width }
import ./sizes { exact_least, lengthened }

// No cover that's wider than a sheet could work.
type Sixteenths = Int where 1 <= it <= 48 * 16

// The edges are a cap's drip edges, or a liner's lips. With no `most_cover`, no cover is cut.
pub data Trim { keeps_edges: Bool, most_cover: Length? }

fn Trim.cut(self, cover: Length) -> Length { min(cover, @most_cover else cover) }

fn to_mark(keeps_edges: Bool, sixteenths: Sixteenths) -> Trim {
  Trim { keeps_edges, most_cover: Length(sixteenth * sixteenths) }
}

// How much has to come off the blank, once every part is long enough, for it to fit a sheet.
pub fn excess_width(job: Job) -> Inches {
  claim 48 - 0.0625 < lengthened(job).widest_blank() - result <= 48

  up_to_tape(lengthened(job).widest_blank() - sheet_width)
}

// The cut to advise, which leaves room for any short part to be lengthened if it can.
pub fn trim_to_advise(job: Job) -> Trim? {
  // Nobody is turned away whom a cut of any size would help, with their object as they measured it.
  claim every other: Trim {
    if has_workable_profile(trimmed(job, other)) { result is not none }
  }

  // One that's found does help, as it stands or once the short parts are lengthened.
  claim if result is some(trim) {
    has_workable_profile(trimmed(lengthened(job), trim)) or has_workable_profile(trimmed(job, trim))
  }

  trim_to_a_mark(lengthened(job)) else trim_to_least_cover(job)
}

// The lightest cut that can be read off a tape. Keeping the edges matters most, and then the cover.
fn trim_to_a_mark(job: Job) -> Trim? {
  claim if result is some(trim) { has_workable_profile(trimmed(job, trim)) }
  claim every keeps_edges: Bool {
    every sixteenths: Sixteenths {
      if has_workable_profile(trimmed(job, to_mark(keeps_edges, sixteenths))) {
        result is some(trim)
          and trim.most_cover is some(most)
          and (trim.keeps_edges, most) >= (keeps_edges, sixteenth * sixteenths)
      }
    }
  }

  if highest_mark(job, keeps_edges: true) is some(mark) { return to_mark(true, mark) }
  to_mark(false, try highest_mark(job, keeps_edges: false))
}

// The most cover that works, in sixteenths, with the edges kept or with them left off.
fn highest_mark(job: Job, keeps_edges: Bool) -> Sixteenths? {
  claim if result is some(mark) { is_workable_after(job, to_mark(keeps_edges, mark)) }
  claim every sixteenths: Sixteenths {
    if is_workable_after(job, to_mark(keeps_edges, sixteenths)) {
      result is some(mark) and mark >= sixteenths
    }
  }

  for sixteenths in reverse 1..=48 * 16 {
    invariant every more: Sixteenths {
      more <= sixteenths or not is_workable_after(job, to_mark(keeps_edges, more))
    }

    if is_workable_after(job, to_mark(keeps_edges, sixteenths)) { return sixteenths }
  }

  none
}

// The last resort, which cuts the cover to the very least that can be bent, even between two marks.
// Nothing is lengthened, so this finds a recess that's only deep enough for a flush liner.
pub fn trim_to_least_cover(job: Job) -> Trim? {
  claim if result is some(trim) { has_workable_profile(trimmed(job, trim)) }
  claim every other: Trim {
    if has_workable_profile(trimmed(job, other)) {
      result is some(trim) and trim.keeps_edges >= other.keeps_edges
    }
  }

  most_cover = least_cover(job)
  with_edges = Trim { keeps_edges: true, most_cover }
  if is_workable_after(job, with_edges) { return with_edges }
  plain = Trim { keeps_edges: false, most_cover }
  if is_workable_after(job, plain) { plain } else { none }
}

// A flush liner has no cover.
fn least_cover(job: Job) -> Length? {
  part: Part = match job.piece {
    :cap(_) => :leg
    :liner(liner) if liner.lip is none => return none
    :liner(_) => :lip
    // The wings share their one bend and have no strap or plate, so both have the same least size.
    :guard(_) => :left_wing
  }

  Length(exact_least(job, part))
}

fn is_workable_after(job: Job, trim: Trim) -> Bool {
  claim result == has_workable_profile(trimmed(job, trim))

  cut = trimmed(job, trim)
  cut.widest_blank() <= sheet_width
    and not cut.has_deep_channel_anywhere()
    and Part.all.all(part => not cut.has_short_flange_anywhere(part))
}

pub fn trimmed(job: Job, trim: Trim) -> Job {
  // The piece still fits the same object in the same way.
  claim result == Job { ..job, piece: result.piece }
  claim match (job.piece, result.piece) {
    (:cap(before), :cap(after)) => after.wall_width == before.wall_width
    (:liner(before), :liner(after)) => after == Liner { ..before, lip: after.lip }
    (:guard(before), :guard(after)) => after.corner == before.corner
    else => false
  }

  piece: Piece = match job.piece {
    :cap(cap) if trim.keeps_edges => :cap(Cap { ..cap, cover: trim.cut(cap.cover) })
    :cap(cap) => :cap(Cap { ..cap, cover: trim.cut(cap.cover), front_drip: none, back_drip: none })
    :liner(liner) if trim.keeps_edges =>
      :liner(Liner { ..liner, lip: liner.lip.map(lip => trim.cut(lip)) })
    :liner(liner) => :liner(Liner { ..liner, lip: none })
    :guard(guard) =>
      :guard(Guard { ..guard, left: trim.cut(guard.left), right: trim.cut(guard.right) })
  }

  Job { ..job, piece }
}
