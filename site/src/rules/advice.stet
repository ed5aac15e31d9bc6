// What a customer is told about a snag: what's wrong, and what would work.
import ./answers { Answers }
import ./bending { Part }
import ./depths { depth_limit, greatest_depth }
import ./fixes { Fix, fixes_for }
import ./inches { Length, longest_length, on_tape }
import ./job { Job, Joints, Snag }
import ./pieces { Piece }
import ./questions { Measure }
import ./ranges { range_for }
import ./resizing { measure_for, resized }
import ./shop { least_length, least_plate, sheet_width }
import ./sizes { least_run, least_size, lengthened }
import ./trims { Trim, excess_width, trim_to_advise, trim_to_least_cover, trimmed }

pub data Advice {
  key title: Text,
  reason: Text,
  remedy: Text,
  // Whether the remedy is another size of the customer's object, which only they can vouch for.
  resizes_object: Bool,
  fixes: List<Fix> = [],
}

pub fn advise(answers: Answers) -> List<Advice> {
  // Every snag is explained, with the fixes that are for it.
  claim result.size == answers.snags().size
  claim every i, snag in answers.snags() { result[i].fixes == fixes_for(answers, snag) }

  job = answers.job() else return []
  job.snags().map(snag => Advice {
    title: title(snag),
    reason: reason(job, snag),
    remedy: remedy_with_caveats(job, snag, answers.joints()),
    resizes_object: resizes_object(job, snag),
    fixes: fixes_for(answers, snag),
  })
}

fn title(snag: Snag) -> Text {
  match snag {
    :short_flange(part) => "The {shortness(part)} to bend"
    :deep_channel => "The channel is too deep to bend"
    :wide_blank => "That's more than one sheet of metal"
    :short_run => "The piece is too short to hold"
    :short_strap_flange(part) => "The strap's {shortness(part)} to bend"
    :deep_strap => "The strap is too deep to bend"
    :wide_strap => "The strap is more than one sheet of metal"
    :small_plate => "The end plate is too small to bend"
  }
}

table shortness(part: Part) -> Str {
  :top        => "top is too narrow"
  :leg        => "legs are too short"
  :drip       => "drip edge is too short"
  :floor      => "floor is too narrow"
  :side       => "sides are too short"
  :lip        => "lips are too short"
  :left_wing  => "left wing is too short"
  :right_wing => "right wing is too short"
  :tab        => "tabs are too short"
}

fn reason(job: Job, snag: Snag) -> Text {
  match snag {
    :short_flange(_) | :short_strap_flange(_) =>
      "To bend {job.stock.label()}, we need {on_tape(job.stock.least_flange)} to grip."
    :deep_channel | :deep_strap =>
      "Our tools reach into a channel that's up to twice as deep as it's wide."
    :wide_blank | :wide_strap => {
      blank = if snag == :wide_blank { job.blank_length() } else { job.widest_blank() }
      "Flat, it's {on_tape(blank)} across. A sheet is {on_tape(sheet_width)}."
    }
    :short_run => "Our machine takes pieces from {on_tape(least_length)} long."
    :small_plate => "An end plate has to be at least {on_tape(least_plate)} each way, outside."
  }
}

// Words on what would work, and the job as it would be at each size that they say works.
data Way { words: Text, jobs: List<Job> = [] }

fn remedy(job: Job, snag: Snag) -> Way {
  match snag {
    :short_flange(part) | :short_strap_flange(part) => flange_remedy(job, part)
    :deep_channel | :deep_strap => if job.piece is :cap(_) {
      cover_remedy(job)
    } else {
      recess_limit(job)
    }
    :wide_blank | :wide_strap => {
      room = way_to_make_room(job)
      Way { ..room, words: "{on_tape(excess_width(job))} has to come off. {room.words}" }
    }
    :short_run => run_remedy(job)
    :small_plate => plate_remedy(job)
  }
}

fn resizes_object(job: Job, snag: Snag) -> Bool {
  match snag {
    :short_flange(part) | :short_strap_flange(part) => is_measured_on_object(part)
    :small_plate => Part.all.any(part => job.has_small_plate(part) and is_measured_on_object(part))
    :short_run => true
    :deep_channel | :deep_strap | :wide_blank | :wide_strap => false
  }
}

fn is_measured_on_object(part: Part) -> Bool { measure_for(part)?.is_fact else false }

fn flange_remedy(job: Job, part: Part) -> Way {
  question = measure_for(part)?.label else "Drip edge size"
  match range_for(job, part) else panic("a short flange has a remedy") {
    :between(least, most) => {
      range = if least == most {
        "only {on_tape(least)} would work"
      } else {
        "{on_tape(least)} or more would work, up to {on_tape(most)}"
      }

      (smallest, largest) = (resized(job, part, least), resized(job, part, most))
      Way { words: "{question}: {range}.{proviso(largest)}", jobs: [smallest, largest] }
    }
    :too_wide(least) => {
      room = way_to_make_room(job)
      words = "{question}: {on_tape(least)} is needed, and then it's {on_tape(excess_width(job))} "
        + "too wide for one sheet of metal. {room.words}"
      jobs = room.jobs.map(cut => resized(cut, part, least))

      // Without lips the sides are longer, and there may be no room to deepen the recess as well.
      if part == :side and jobs.any(deeper => deeper.widest_blank() > sheet_width) {
        return Way { ..room, words: "{words} The recess then needn't be any deeper." }
      }

      Way { words, jobs }
    }
    :too_deep(least) => Way {
      words: "{question}: {on_tape(least)} is needed, {no_size_would_do(job)}",
    }
  }
}

fn plate_remedy(job: Job) -> Way {
  parts = Part.all.filter(part => job.has_small_plate(part))
  if parts is [part] { return flange_remedy(job, part) }

  // It's too small both ways, so neither size would work by itself.
  needs = parts.filter_map(part => {
    "{(try measure_for(part)).label}: {on_tape(try least_size(job, part))} is needed."
  })

  Way { words: needs.join(" ") }
}

fn no_size_would_do(job: Job) -> Text {
  culprit = if job.has_deep_channel() { "channel" } else { "strap" }
  "but no size would do while the {culprit} is this deep."
}

fn run_remedy(job: Job) -> Way {
  run = "A run of {on_tape(least_run(job))} or more"
  if job.has_deep_channel() {
    return Way { words: "{run} is needed, {no_size_would_do(job)}" }
  }

  Way { words: "{run} would work.", jobs: [Job { ..job, run: least_run(job) }] }
}

fn cover_remedy(job: Job) -> Way {
  question = Measure.cover.label
  if greatest_depth(job) is some(most) {
    words = "{question}: {on_tape(most)} is the most that would work."
    return Way { words, jobs: [resized(job, :leg, most)] }
  }

  if trim_to_least_cover(job) is some(trim) and trim.keeps_edges { return way_to_trim(job, trim) }
  Way {
    words: "{question}: {on_tape(depth_limit(job))} is our limit on this wall, "
      + "but less cover alone wouldn't be enough.",
  }
}

// A recess is as deep as it is, so this names no field, and doesn't say that a depth "would work".
fn recess_limit(job: Job) -> Way {
  if greatest_depth(job) is some(most) {
    words = "At this opening and fit, the deepest recess that we can line is {on_tape(most)}."
    return Way { words, jobs: [resized(job, :side, most)] }
  }

  limit = depth_limit(job)
  if limit == 0 {
    return Way { words: "At this opening and fit, we can't line a recess of any depth." }
  }

  Way {
    words: "At this opening and fit, our limit is {on_tape(limit)} deep, "
      + "and another problem keeps us from lining even that.",
  }
}

fn way_to_make_room(job: Job) -> Way {
  trim = trim_to_advise(job) else {
    is_out_of_reach = job.piece is :liner(_) and lengthened(job).has_deep_channel()
    why = if is_out_of_reach { ", since the channel is too deep as well" } else { "" }
    return Way { words: "Less cover or plainer edges wouldn't be enough{why}." }
  }

  way_to_trim(job, trim)
}

fn way_to_trim(job: Job, trim: Trim) -> Way {
  cut = trimmed(job, trim)
  Way { words: describe_trim(job, trim) + proviso(cut), jobs: [cut] }
}

// Advice allows for a narrow top or floor being widened. It has to say so where the advised job
// would otherwise be too deep.
fn proviso(advised: Job) -> Text {
  if not advised.has_deep_channel_anywhere() { return "" }
  (part, object) = if advised.piece is :cap(_) {
    (Part.top, "wall")
  } else {
    (Part.floor, "opening")
  }

  least = least_size(advised, part) else panic("only widening brings this channel within reach")
  " That's only if the {object} is {on_tape(least)} wide."
}

fn describe_trim(job: Job, trim: Trim) -> Text {
  most = trim.most_cover else panic("a flush liner has nothing to trim")
  cuts = covers(job.piece)
    .filter(((_, size)) => size > most)
    .map(((measure, _)) => "the {measure.label.lower_ascii()}")
  cut = "{cuts.join(" and ")} to {on_tape(most)}"
  if trim.keeps_edges { return "Cutting {cut} would make room." }
  if job.piece is :liner(_) { return "Leaving off the lips would make room." }
  if cuts.is_empty() { return "Leaving off the drip edges would make room." }
  "Leaving off the drip edges and cutting {cut} would make room."
}

fn covers(piece: Piece) -> List<(Measure, Length)> {
  match piece {
    :cap(cap) => [(:cover, cap.cover)]
    :liner(liner) => if liner.lip is some(lip) { [(:lip, lip)] } else { [] }
    :guard(guard) => [(:left_cover, guard.left), (:right_cover, guard.right)]
  }
}

table Fitting | label: Str  | alternative: Str {
  strap       | "strap"     | "butted joints"
  plate       | "end plate" | "open ends"
}

table fitting_of(snag: Snag) -> Fitting? {
  :short_strap_flange(_) or :deep_strap or :wide_strap => :strap
  :small_plate => :plate
  _            => none
}

fn remedy_with_caveats(job: Job, snag: Snag, joints: Joints) -> Text {
  // A short run has no joints, but its advice covers the runs that do.
  longest = Job { ..job, run: longest_length, joints }
  warning = if snag == :short_run and is_blocked_by(longest, :strap) {
    " If it's long enough to have joints, the strap would block the sheet."
  } else {
    ""
  }

  way = remedy(job, snag)
  way.words + Fitting.all.map(fitting => caveat(job, snag, way, fitting)).join("") + warning
}

// An advised size counts on other short parts being lengthened, so a fitting may block the sheet
// until they are. Or it may be why the advice asks so much, and the customer can do without it.
fn caveat(job: Job, snag: Snag, way: Way, fitting: Fitting) -> Text {
  plain = match fitting {
    :strap => Job { ..job, joints: :butted }
    :plate => Job { ..job, ends: :both_open }
  }

  if plain == job { return "" }
  if way.jobs.any(advised => is_blocked_by(advised, fitting)) {
    return " With no other change, the {fitting.label} would block the sheet."
  }

  if plain.snags().has(snag) and remedy(plain, snag).words == way.words { return "" }
  " That allows for the {fitting.label}, which {fitting.alternative} don't need."
}

fn is_blocked_by(job: Job, fitting: Fitting) -> Bool {
  job.snags().any(snag => fitting_of(snag) == fitting)
}
