// What would work in place of a snag, as figures. advice.stet puts them into words.
import ./bending { Part }
import ./depths { depth_limit, greatest_depth }
import ./inches { Inches, Length }
import ./job { Job, Snag }
import ./pieces { Piece }
import ./questions { Measure }
import ./ranges { range_for }
import ./resizing { measure_for, resized }
import ./shop { sheet_width }
import ./sizes { least_run, least_size, lengthened }
import ./trims { Trim, excess_width, trim_to_advise, trim_to_least_cover, trimmed }

pub data Remedy {
  finding: Finding,
  // The job as it would be at each size that's said to work.
  outcomes: List<Job> = [],
  // Whether it asks for another size of the customer's object, which only they can vouch for.
  resizes_object: Bool = false,
}

// A finding holds just what the customer is told, so two are equal when they'd read the same.
pub type Finding =
  // For a part that's too short.
  | range(part: Part, least: Length, most: Inches, widening: Need?)
  | size_and_room(need: Need, excess: Inches, room: Room)
  | room_in_place_of_depth(need: Need, excess: Inches, room: Room)
  | no_size(need: Need, too_deep: Channel)
  | sizes_together(needs: List<Need>)
  // For a run that's too short.
  | run(least: Inches)
  | no_run(least: Inches)
  // For a channel that's too deep.
  | most_cover(Inches)
  | least_cover(Cut)
  | cover_limit(Inches)
  | deepest_recess(Inches)
  | recess_limit(Inches)
  // For a blank that's too wide.
  | room(excess: Inches, room: Room)

// The least size that a short part needs.
pub data Need { part: Part, least: Length }

// Whose channel is too deep.
pub type Channel = piece | strap

// How a blank can be brought within a sheet of metal, if it can.
pub type Room = by(Cut) | not_enough | too_deep_as_well

// What a trim takes from this job. `covers` has those that it cuts, which all go to the same size.
pub data Cut { leaves_off: Edges?, covers: List<(Measure, Length)>, widening: Need? }
pub type Edges = drips | lips

pub fn remedy_for(job: Job, snag: Snag) -> Remedy {
  match snag {
    :short_flange(part) | :short_strap_flange(part) => for_short_part(job, part)
    :small_plate => for_small_plate(job)
    :short_run => for_short_run(job)
    :deep_channel | :deep_strap if job.piece is :cap(_) => for_deep_cap(job)
    :deep_channel | :deep_strap => for_deep_liner(job)
    :wide_blank | :wide_strap => {
      (room, outcomes) = make_room(job)
      Remedy { finding: :room(excess_width(job), room), outcomes }
    }
  }
}

fn for_short_part(job: Job, part: Part) -> Remedy {
  remedy = match range_for(job, part) else panic("a short part has a range") {
    :between(least, most) => {
      (smallest, largest) = (resized(job, part, least), resized(job, part, most))
      Remedy {
        finding: :range(part, least, most, widening(largest)),
        outcomes: [smallest, largest],
      }
    }
    :too_wide(least) => for_short_part_in_wide_blank(job, Need { part, least })
    :too_deep(least) => {
      too_deep: Channel = if job.has_deep_channel() { :piece } else { :strap }
      Remedy { finding: :no_size(Need { part, least }, too_deep) }
    }
  }

  Remedy { ..remedy, resizes_object: is_measured_on_object(part) }
}

// A cut usually leaves room for the part to grow. The one that may not is going flush, which
// lengthens a liner's sides by itself, so that its recess needn't be deeper.
fn for_short_part_in_wide_blank(job: Job, need: Need) -> Remedy {
  (room, cut) = make_room(job)
  cut_and_grown = cut.map(it => resized(it, need.part, need.least))
  if cut_and_grown.all(it => it.widest_blank() <= sheet_width) {
    Remedy { finding: :size_and_room(need, excess_width(job), room), outcomes: cut_and_grown }
  } else {
    Remedy { finding: :room_in_place_of_depth(need, excess_width(job), room), outcomes: cut }
  }
}

fn for_small_plate(job: Job) -> Remedy {
  parts = Part.all.filter(part => job.has_small_plate(part))
  if parts is [part] { return for_short_part(job, part) }

  // It's too small both ways, so neither size would work by itself.
  needs = parts.filter_map(part => Need { part, least: try least_size(job, part) })
  Remedy { finding: :sizes_together(needs), resizes_object: parts.any(is_measured_on_object) }
}

fn is_measured_on_object(part: Part) -> Bool { measure_for(part)?.is_fact else false }

fn for_short_run(job: Job) -> Remedy {
  run = least_run(job)
  if job.has_deep_channel() {
    return Remedy { finding: :no_run(run), resizes_object: true }
  }

  Remedy { finding: :run(run), outcomes: [Job { ..job, run }], resizes_object: true }
}

fn for_deep_cap(job: Job) -> Remedy {
  if greatest_depth(job) is some(most) {
    return Remedy { finding: :most_cover(most), outcomes: [resized(job, :leg, most)] }
  }

  // That only tries sixteenths, and a sheet of metal may only have room for a cover between two of
  // them. This remedy is about the cover alone, so the drip edges have to stay.
  if trim_to_least_cover(job) is some(trim) and trim.keeps_edges {
    return Remedy { finding: :least_cover(cut_of(job, trim)), outcomes: [trimmed(job, trim)] }
  }

  Remedy { finding: :cover_limit(depth_limit(job)) }
}

// A recess is as deep as it is, so this is the shop's limit, and doesn't ask for another size.
fn for_deep_liner(job: Job) -> Remedy {
  most = greatest_depth(job) else return Remedy { finding: :recess_limit(depth_limit(job)) }
  Remedy { finding: :deepest_recess(most), outcomes: [resized(job, :side, most)] }
}

// Also returns the job as it would then be, if there's a way.
fn make_room(job: Job) -> (Room, List<Job>) {
  if trim_to_advise(job) is some(trim) { return (:by(cut_of(job, trim)), [trimmed(job, trim)]) }
  is_too_deep = job.piece is :liner(_) and lengthened(job).has_deep_channel()
  (if is_too_deep { :too_deep_as_well } else { :not_enough }, [])
}

fn cut_of(job: Job, trim: Trim) -> Cut {
  after = trimmed(job, trim)
  edges: Edges = if job.piece is :liner(_) { :lips } else { :drips }
  Cut {
    leaves_off: if trim.keeps_edges { none } else { edges },
    covers: covers(after.piece).filter(cover => not covers(job.piece).has(cover)),
    widening: widening(after),
  }
}

fn covers(piece: Piece) -> List<(Measure, Length)> {
  match piece {
    :cap(cap) => [(:cover, cap.cover)]
    :liner(liner) => if liner.lip is some(lip) { [(:lip, lip)] } else { [] }
    :guard(guard) => [(:left_cover, guard.left), (:right_cover, guard.right)]
  }
}

// Ranges and trims allow for a narrow top or floor being widened. The customer has to be told so
// where the advised job would otherwise be too deep.
fn widening(advised: Job) -> Need? {
  if not advised.has_deep_channel_anywhere() { return none }
  part: Part = if advised.piece is :cap(_) { :top } else { :floor }
  least = least_size(advised, part) else panic("only widening brings this channel within reach")
  Need { part, least }
}
