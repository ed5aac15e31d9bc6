// What a customer is told about a snag: what's wrong, and what would work.
import ./answers { Answers }
import ./bending { Part }
import ./fixes { Fix, fixes_for }
import ./inches { Length, on_tape }
import ./job { Job, Snag }
import ./pieces { Piece }
import ./questions { Measure }
import ./shop { least_length, sheet_width }
import ./sizes { excess_width, least_run, lengthened, measure_for, remedy_for }
import ./trims { lightest_trim }

pub data Advice { key title: Text, reason: Text, remedy: Text, fixes: List<Fix> = [] }

pub fn advise(answers: Answers) -> List<Advice> {
  // Every snag is explained, with the fixes that are for it.
  claim result.size == answers.snags().size
  claim every i, snag in answers.snags() { result[i].fixes == fixes_for(answers, snag) }

  job = answers.job() else return []
  job.snags().map(snag => Advice { ..explain(job, snag), fixes: fixes_for(answers, snag) })
}

fn explain(job: Job, snag: Snag) -> Advice {
  match snag {
    :short_flange(part) => Advice {
      title: "{subject(part)} to bend",
      reason: "To bend {job.stock.label()}, we need {on_tape(job.stock.least_flange)} to grip.",
      remedy: flange_remedy(job, part),
    }
    :wide_blank => Advice {
      title: "That's more than one sheet of metal",
      reason: "Flat, it's {on_tape(job.blank_length())} across. A sheet is {on_tape(sheet_width)}.",
      remedy: "{on_tape(excess_width(job))} has to come off. {way_to_make_room(job)}",
    }
    :short_run => Advice {
      title: "The piece is too short to hold",
      reason: "Our machine takes pieces from {on_tape(least_length)} long.",
      remedy: "A run of {on_tape(least_run(job))} or more would work.",
    }
  }
}

table subject(part: Part) -> Str {
  :top        => "The top is too narrow"
  :leg        => "The legs are too short"
  :drip       => "The drip edge is too short"
  :floor      => "The floor is too narrow"
  :side       => "The sides are too short"
  :lip        => "The lips are too short"
  :left_wing  => "The left wing is too short"
  :right_wing => "The right wing is too short"
}

fn flange_remedy(job: Job, part: Part) -> Text {
  question = measure_for(part)?.label else "Drip edge size"
  match remedy_for(job, part) else panic("a short flange has a remedy") {
    :between(least, most) if least == most => "{question}: only {on_tape(least)} would work."
    :between(least, most) =>
      "{question}: {on_tape(least)} or more would work, up to {on_tape(most)}."
    :too_wide(least) => {
      "{question}: {on_tape(least)} is needed, and then it's {on_tape(excess_width(job))} "
        + "too wide for one sheet of metal. {way_to_make_room(job)}"
    }
  }
}

fn way_to_make_room(job: Job) -> Text {
  trim =
    lightest_trim(lengthened(job)) else return "Less cover or plainer edges wouldn't be enough."
  cuts = covers(job.piece)
    .filter(((_, size)) => size > trim.most_cover())
    .map(((measure, _)) => "the {measure.label.lower_ascii()}")
  cut = "{cuts.join(" and ")} to {on_tape(trim.most_cover())}"
  if trim.keeps_edges { return "Cutting {cut} would make room." }
  if job.piece is :liner(_) { return "Leaving off the lips would make room." }
  if cuts.is_empty() { return "Leaving off the drip edges would make room." }
  "Leaving off the drip edges and cutting {cut} would make room."
}

fn covers(piece: Piece) -> List<(Measure, Length)> {
  match piece {
    :cap(cap) => [(:cover, cap.cover)]
    :liner(liner) => if liner.lip is some(lip) { [(:lip, lip)] } else { [] }
    :guard(guard) => [(:left_cover, guard.left), (:right_cover, guard.right)]
  }
}
