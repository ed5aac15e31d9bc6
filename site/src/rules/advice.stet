// What a customer is told about a snag: what's wrong, and what would work. This file only has the
// words. The figures come from remedies.stet and caveats.stet, and the buttons from fixes.stet.
import ./answers { Answers }
import ./bending { Part }
import ./caveats { Caveat, caveats_for }
import ./fixes { Fix, fixes_for }
import ./inches { Inches, on_tape }
import ./job { Job, Snag }
import ./remedies { Channel, Cut, Finding, Need, Room, remedy_for }
import ./resizing { measure_for }
import ./shop { least_length, least_plate, sheet_width }

pub data Advice {
  key title: Text,
  reason: Text,
  what_would_work: Text,
  caution: Text?,
  fixes: List<Fix>,
}

const caution_about_measurements =
  "We make it to the sizes that you give, so only change a measurement if it was wrong."

pub fn advise(answers: Answers) -> List<Advice> {
  // Every snag is explained, with the fixes that are for it.
  claim result.size == answers.snags().size
  claim every i, snag in answers.snags() { result[i].fixes == fixes_for(answers, snag) }

  job = answers.job() else return []
  job.snags().map(snag => {
    remedy = remedy_for(job, snag)
    caveats = caveats_for(job, snag, remedy, answers.joints())
    Advice {
      title: title(snag),
      reason: reason(job, snag),
      what_would_work: ([describe(remedy.finding)] + caveats.map(describe_caveat)).join(" "),
      caution: if remedy.resizes_object { caution_about_measurements } else { none },
      fixes: fixes_for(answers, snag),
    }
  })
}

fn title(snag: Snag) -> Text {
  match snag {
    :short_flange(part) => "The {shortness(part)} to bend"
    :deep_channel => "The channel is too deep to bend"
    :wide_blank => "That's more than one sheet of metal"
    :short_run => "The piece is too short to hold"
    :short_strap_flange(part) => "The strap's {shortness(part)} to bend"
    :deep_strap => "The strap is too deep to bend"
    :wide_strap => "The strap is more than one sheet of metal"
    :small_plate => "The end plate is too small to bend"
  }
}

table shortness(part: Part) -> Str {
  :top        => "top is too narrow"
  :leg        => "legs are too short"
  :drip       => "drip edge is too short"
  :floor      => "floor is too narrow"
  :side       => "sides are too short"
  :lip        => "lips are too short"
  :left_wing  => "left wing is too short"
  :right_wing => "right wing is too short"
  :tab        => "tabs are too short"
}

fn reason(job: Job, snag: Snag) -> Text {
  match snag {
    :short_flange(_) | :short_strap_flange(_) =>
      "To bend {job.stock.label()}, we need {on_tape(job.stock.least_flange)} to grip."
    :deep_channel | :deep_strap =>
      "Our tools reach into a channel that's up to twice as deep as it's wide."
    :wide_blank | :wide_strap => {
      blank = if snag == :wide_blank { job.blank_length() } else { job.widest_blank() }
      "Flat, it's {on_tape(blank)} across. A sheet is {on_tape(sheet_width)}."
    }
    :short_run => "Our machine takes pieces from {on_tape(least_length)} long."
    :small_plate => "An end plate has to be at least {on_tape(least_plate)} each way, outside."
  }
}

fn describe(finding: Finding) -> Text {
  match finding {
    :range(part, least, most, widening) if least == most =>
      "{question(part)}: only {on_tape(least)} would work.{proviso(widening)}"
    :range(part, least, most, widening) =>
      "{question(part)}: {on_tape(least)} or more would work, up to {on_tape(most)}."
        + proviso(widening)
    :size_and_room(need, excess, room) => "{too_wide(need, excess)} {describe_room(room)}"
    :room_in_place_of_depth(need, excess, room) =>
      "{too_wide(need, excess)} {describe_room(room)} The recess then needn't be any deeper."
    :no_size(need, channel) => "{needed(need)}, {no_size_would_do(channel)}"
    :sizes_together(needs) => needs.map(need => "{needed(need)}.").join(" ")
    :run(least) => "A run of {on_tape(least)} or more would work."
    :no_run(least) => "A run of {on_tape(least)} or more is needed, {no_size_would_do(:piece)}"
    :most_cover(most) => "{question(:leg)}: {on_tape(most)} is the most that would work."
    :least_cover(cut) => describe_cut(cut)
    :cover_limit(limit) => "{question(:leg)}: {on_tape(limit)} is our limit on this wall, "
      + "but less cover alone wouldn't be enough."
    :deepest_recess(most) =>
      "At this opening and fit, the deepest recess that we can line is {on_tape(most)}."
    :recess_limit(limit) if limit == 0 =>
      "At this opening and fit, we can't line a recess of any depth."
    :recess_limit(limit) => "At this opening and fit, our limit is {on_tape(limit)} deep, "
      + "and another problem keeps us from lining even that."
    :room(excess, room) => "{on_tape(excess)} has to come off. {describe_room(room)}"
  }
}

// The label that the form gives to the answer which sizes this part.
fn question(part: Part) -> Text { measure_for(part)?.label else "Drip edge size" }

fn needed(need: Need) -> Text { "{question(need.part)}: {on_tape(need.least)} is needed" }

fn too_wide(need: Need, excess: Inches) -> Text {
  "{needed(need)}, and then it's {on_tape(excess)} too wide for one sheet of metal."
}

fn no_size_would_do(channel: Channel) -> Text {
  "but no size would do while the {if channel == :strap { "strap" } else { "channel" }} is this deep."
}

fn proviso(widening: Need?) -> Text {
  need = widening else return ""
  object = if need.part == :top { "wall" } else { "opening" }
  " That's only if the {object} is {on_tape(need.least)} wide."
}

fn describe_room(room: Room) -> Text {
  match room {
    :by(cut) => describe_cut(cut)
    :not_enough => "Less cover or plainer edges wouldn't be enough."
    :too_deep_as_well =>
      "Less cover or plainer edges wouldn't be enough, since the channel is too deep as well."
  }
}

fn describe_cut(cut: Cut) -> Text {
  change = match cut.leaves_off {
    none => "Cutting {covers_cut(cut)}"
    some(:lips) => "Leaving off the lips"
    some(:drips) if cut.covers.is_empty() => "Leaving off the drip edges"
    some(:drips) => "Leaving off the drip edges and cutting {covers_cut(cut)}"
  }

  "{change} would make room.{proviso(cut.widening)}"
}

fn covers_cut(cut: Cut) -> Text {
  (_, size) = cut.covers.first() else panic("a cut that keeps the edges takes some cover")
  names = cut.covers.map(((measure, _)) => "the {measure.label.lower_ascii()}")
  "{names.join(" and ")} to {on_tape(size)}"
}

table describe_caveat(caveat: Caveat) -> Str {
  :still_blocks(:strap)    => "With no other change, the strap would block the sheet."
  :still_blocks(:plate)    => "With no other change, the end plate would block the sheet."
  :allowed_for(:strap)     => "That allows for the strap, which butted joints don't need."
  :allowed_for(:plate)     => "That allows for the end plate, which open ends don't need."
  :strap_blocks_a_long_run => "If it's long enough to have joints, the strap would block the sheet."
}
