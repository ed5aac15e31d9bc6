// What a customer is told about a snag: what's wrong, and what would work.
import ./answers { Answers }
import ./bending { Part }
import ./depths { depth_limit, greatest_depth }
import ./fixes { Fix, fixes_for }
import ./inches { Length, on_tape }
import ./job { Job, Snag }
import ./pieces { Piece }
import ./questions { Measure }
import ./shop { least_length, sheet_width }
import ./sizes { excess_width, least_run, lengthened, measure_for, remedy_for, least_size, resized }
import ./trims { Trim, lightest_trim, trimmed }

pub data Advice { key title: Text, reason: Text, remedy: Text, fixes: List<Fix> = [] }

pub fn advise(answers: Answers) -> List<Advice> {
  // Every snag is explained, with the fixes that are for it.
  claim result.size == answers.snags().size
  claim every i, snag in answers.snags() { result[i].fixes == fixes_for(answers, snag) }

  job = answers.job() else return []
  job.snags().map(snag => Advice { ..explain(job, snag), fixes: fixes_for(answers, snag) })
}

fn explain(job: Job, snag: Snag) -> Advice {
  match snag {
    :short_flange(part) => Advice {
      title: "{subject(part)} to bend",
      reason: "To bend {job.stock.label()}, we need {on_tape(job.stock.least_flange)} to grip.",
      remedy: flange_remedy(job, part),
    }
    :deep_channel => Advice {
      title: "The channel is too deep to bend",
      reason: "Our tools reach into a channel that's up to twice as deep as it's wide.",
      remedy: if job.piece is :cap(_) { cover_remedy(job) } else { recess_limit(job) },
    }
    :wide_blank => Advice {
      title: "That's more than one sheet of metal",
      reason: "Flat, it's {on_tape(job.blank_length())} across. A sheet is {on_tape(sheet_width)}.",
      remedy: "{on_tape(excess_width(job))} has to come off. {way_to_make_room(job)}",
    }
    :short_run => Advice {
      title: "The piece is too short to hold",
      reason: "Our machine takes pieces from {on_tape(least_length)} long.",
      remedy: run_remedy(job),
    }
  }
}

table subject(part: Part) -> Str {
  :top        => "The top is too narrow"
  :leg        => "The legs are too short"
  :drip       => "The drip edge is too short"
  :floor      => "The floor is too narrow"
  :side       => "The sides are too short"
  :lip        => "The lips are too short"
  :left_wing  => "The left wing is too short"
  :right_wing => "The right wing is too short"
  :tab        => "The tabs are too short"
}

fn flange_remedy(job: Job, part: Part) -> Text {
  question = measure_for(part)?.label else "Drip edge size"
  match remedy_for(job, part) else panic("a short flange has a remedy") {
    :between(least, most) => {
      range = if least == most {
        "only {on_tape(least)} would work"
      } else {
        "{on_tape(least)} or more would work, up to {on_tape(most)}"
      }

      "{question}: {range}.{proviso(resized(job, part, most))}"
    }
    :too_wide(least) => {
      "{question}: {on_tape(least)} is needed, and then it's {on_tape(excess_width(job))} "
        + "too wide for one sheet of metal. {way_to_make_room(job)}"
    }
    :too_deep(least) => "{question}: {on_tape(least)} is needed, {no_size_would_do}"
  }
}

const no_size_would_do = "but no size would do while the channel is this deep."

fn run_remedy(job: Job) -> Text {
  run = "A run of {on_tape(least_run(job))} or more"
  if job.has_deep_channel() { "{run} is needed, {no_size_would_do}" } else { "{run} would work." }
}

fn cover_remedy(job: Job) -> Text {
  question = Measure.cover.label
  if greatest_depth(job) is some(most) {
    return "{question}: {on_tape(most)} is the most that would work."
  }

  "{question}: {on_tape(depth_limit(job))} is our limit on this wall, "
    + "but less cover alone wouldn't be enough."
}

// A recess is as deep as it is, so this names no field, and doesn't say that a depth "would work".
fn recess_limit(job: Job) -> Text {
  if greatest_depth(job) is some(most) {
    return "At this opening and fit, the deepest recess that we can line is {on_tape(most)}."
  }

  limit = depth_limit(job)
  if limit == 0 {
    return "At this opening and fit, we can't line a recess of any depth."
  }

  "At this opening and fit, our limit is {on_tape(limit)} deep, "
    + "and another problem keeps us from lining even that."
}

fn way_to_make_room(job: Job) -> Text {
  bendable = lengthened(job)
  trim = lightest_trim(bendable) else {
    is_out_of_reach = job.piece is :liner(_) and bendable.has_deep_channel()
    why = if is_out_of_reach { ", since the channel is too deep as well" } else { "" }
    return "Less cover or plainer edges wouldn't be enough{why}."
  }

  describe_trim(job, trim) + proviso(trimmed(job, trim))
}

// Advice allows for a narrow top or floor being widened. It has to say so where the advised job
// would otherwise be too deep.
fn proviso(advised: Job) -> Text {
  if not advised.has_deep_channel() { return "" }
  (part, object) = if advised.piece is :cap(_) {
    (Part.top, "wall")
  } else {
    (Part.floor, "opening")
  }

  least = least_size(advised, part) else panic("only widening brings this channel within reach")
  " That's only if the {object} is {on_tape(least)} wide."
}

fn describe_trim(job: Job, trim: Trim) -> Text {
  cuts = covers(job.piece)
    .filter(((_, size)) => size > trim.most_cover())
    .map(((measure, _)) => "the {measure.label.lower_ascii()}")
  cut = "{cuts.join(" and ")} to {on_tape(trim.most_cover())}"
  if trim.keeps_edges { return "Cutting {cut} would make room." }
  if job.piece is :liner(_) { return "Leaving off the lips would make room." }
  if cuts.is_empty() { return "Leaving off the drip edges would make room." }
  "Leaving off the drip edges and cutting {cut} would make room."
}

fn covers(piece: Piece) -> List<(Measure, Length)> {
  match piece {
    :cap(cap) => [(:cover, cap.cover)]
    :liner(liner) => if liner.lip is some(lip) { [(:lip, lip)] } else { [] }
    :guard(guard) => [(:left_cover, guard.left), (:right_cover, guard.right)]
  }
}
