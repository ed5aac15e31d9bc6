// The changes that a customer is offered for a snag. Likely ones are proposed, and each is then
// tried on a copy of their answers, so that only those that really work are shown.
import ./answers { Answer, Answers }
import ./bending { Part }
import ./depths { depth_limit, greatest_depth }
import ./formulas
import ./inches { Inches, down_to_tape, on_tape, up_to_tape }
import ./job { Job, Snag }
import ./questions { Clearance, DripSize, Measure }
import ./resizing { measure_for }
import ./shop { Stock, least_plate, sheet_width }
import ./sizes { least_size }

pub data Fix { key label: Text, answer: Answer }

pub fn fixes_for(answers: Answers, snag: Snag) -> List<Fix> {
  // A fix clears its snag, and doesn't cause another.
  claim every fix in result {
    answers.job() is some(before)
      and answers.after(fix.answer).job() is some(after)
      and every left in after.snags() { left != snag and before.snags().has(left) }
  }

  // It never does so by pretending that the customer's object is a different size.
  claim every fix in result { not (fix.answer is :measure(measure, _) and measure.is_fact) }
  claim every fix in result {
    if fix.answer is :measure(measure, _) { measure is :cover | :lip | :left_cover | :right_cover }
  }

  // Nor does it swap the object for another.
  claim every fix in result { fix.answer is not (:purpose(_) | :corner(_)) }

  // No button loosens the fit, and one that's about the clearance tightens it.
  spec chosen_gap = answers.liner.clearance.gap
  claim every fix in result { answers.after(fix.answer).liner.clearance.gap <= chosen_gap }
  claim every fix in result {
    if fix.answer is :clearance(fit) { fit.gap < chosen_gap }
  }

  // If going flush is all that it takes, that's offered whatever the snag.
  claim if answers.snags().has(snag) and answers.after(:rim(:flush)).snags().is_empty() {
    result.has(Fix { label: "Leave off the lips", answer: :rim(:flush) })
  }

  job = answers.job() else return []
  tried = ideas(job, snag)
  fixes = tried.filter_map(idea => idea.first_to_work(answers, job, snag))
  prove every fix in fixes { answers.after(fix.answer).liner.clearance.gap <= chosen_gap }

  // Where going flush is enough, it's among the ideas, and it meets either goal.
  proof some_snags_outlast_the_lips(answers, snag)
  prove if answers.after(:rim(:flush)).snags().is_empty() {
    every idea in tried {
      if idea.fixes == [go_flush] { idea.first_to_work(answers, job, snag) == go_flush }
    }
  }

  fixes
}

// What a fix has to do to be offered.
type Goal = clear_the_snag | clear_every_snag

// One kind of change, with its smallest fix first. Only the first that meets the goal is offered.
data Idea { fixes: List<Fix>, goal: Goal = :clear_the_snag }

fn Idea.first_to_work(self, answers: Answers, before: Job, snag: Snag) -> Fix? {
  claim if result is some(fix) {
    @fixes.has(fix)
      and answers.after(fix.answer).job() is some(after)
      and every left in after.snags() { left != snag and before.snags().has(left) }
  }

  claim if @fixes is [fix] and answers.after(fix.answer).job() is some(after) {
    not after.snags().is_empty() or result == fix
  }

  @fixes.first_where(fix => {
    after = (copy answers).after(fix.answer).job() else return false
    match @goal {
      :clear_the_snag => after.snags().all(left => left != snag and before.snags().has(left))
      :clear_every_snag => after.snags().is_empty()
    }
  })
}

fn ideas(job: Job, snag: Snag) -> List<Idea> {
  claim every idea in result {
    every fix in idea.fixes { fix.answer is not (:purpose(_) | :corner(_)) }
  }

  claim every idea in result {
    every fix in idea.fixes {
      if fix.answer is :measure(measure, _) { not measure.is_fact }
    }
  }

  claim every idea in result {
    every fix in idea.fixes {
      if fix.answer is :clearance(fit) { job.piece is :liner(liner) and fit.gap < liner.clearance }
    }
  }

  claim outlasts_the_lips(snag) or any idea in result { idea.fixes == [go_flush] }

  match snag {
    :short_flange(:drip) => [larger_drips(), stocks_thickest_first(job.stock), no_drips]
    :short_flange(:floor | :side) => [tighter_fits(job), stocks_thickest_first(job.stock), no_lips]
    :short_flange(part) => [more_cover(job, part), stocks_thickest_first(job.stock), no_lips]
    :deep_channel => [less_cover(job), tighter_fits(job)]
    :wide_blank => [no_drips, no_lips]
    :short_run => [tighter_fits(job)]
    :short_strap_flange(_) | :deep_strap => [
      no_lips_if_enough,
      tighter_fits(job),
      stocks_nearest_first(job.stock),
      no_straps,
    ]
    :wide_strap => [cover_for_strap(job), stocks_nearest_first(job.stock), no_straps]
    :small_plate => [
      no_lips_if_enough,
      cover_for_plate(job),
      tighter_fits(job),
      stocks_nearest_first(job.stock),
      no_plates,
    ]
  }
}

const go_flush = Fix { label: "Leave off the lips", answer: :rim(:flush) }

const no_idea = Idea { fixes: [] }
const no_drips = just("Leave off the drip edges", :drips(:neither))
const no_lips = Idea { fixes: [go_flush] }
const no_straps = just("Butt the joints", :joints(:butted))
const no_plates = just("Leave the ends open", :ends(:both_open))

// The lips are only given up for a strap's or a plate's sake where that gets a sheet.
const no_lips_if_enough = Idea { ..no_lips, goal: :clear_every_snag }

fn just(label: Str, answer: Answer) -> Idea { Idea { fixes: [Fix { label, answer }] } }

fn larger_drips() -> Idea {
  fixes = DripSize.all.map(size => {
    Fix { label: "Use a {on_tape(size.length)} drip edge", answer: :drip_size(size) }
  })

  Idea { fixes }
}

fn tighter_fits(job: Job) -> Idea {
  :liner(liner) = job.piece else return no_idea
  fixes = Clearance.all.reversed().filter(fit => fit.gap < liner.clearance).map(fit => {
    Fix { label: "Tighten the clearance to {on_tape(fit.gap)}", answer: :clearance(fit) }
  })

  Idea { fixes }
}

// A short flange needs thinner metal. Keeping the customer's metal matters most, and then keeping
// as much thickness as can be.
fn stocks_thickest_first(chosen: Stock) -> Idea {
  switch_to(Stock.all.sorted_by(it => (it.metal != chosen.metal, -it.thickness.units)))
}

// A strap or a plate changes size with the thickness, so it may need thicker metal or thinner.
fn stocks_nearest_first(chosen: Stock) -> Idea {
  switch_to(
    Stock.all.sorted_by(it => (it.metal != chosen.metal, (it.thickness - chosen.thickness).abs()))
  )
}

fn switch_to(stocks: [Stock]) -> Idea {
  claim every fix in result.fixes { fix.answer is :stock(_) }

  Idea { fixes: stocks.map(it => Fix { label: "Switch to {it.label()}", answer: :stock(it) }) }
}

// How much of the object to cover is the customer's choice. The object's own sizes aren't.
type Cover = Measure where not it.is_fact

fn cover(measure: Cover, size: Inches) -> Idea {
  just("Cover {on_tape(size)}", :measure(measure, on_tape(size)))
}

fn more_cover(job: Job, part: Part) -> Idea {
  measure = measure_for(part) else return no_idea
  if measure.is_fact { return no_idea }
  cover(measure, least_size(job, part) else return no_idea)
}

fn less_cover(job: Job) -> Idea {
  if job.piece is not :cap(_) { return no_idea }
  cover(:cover, greatest_depth(job) else depth_limit(job))
}

fn cover_for_strap(job: Job) -> Idea {
  :cap(cap) = job.piece else return no_idea
  cut_from_each_leg = Inches.units((job.widest_blank() - sheet_width).units.ceil_div(2))
  cover(:cover, down_to_tape(cap.cover - cut_from_each_leg))
}

fn cover_for_plate(job: Job) -> Idea {
  :cap(cap) = job.piece else return no_idea
  plate = job.plate() else return no_idea
  cover(:cover, up_to_tape(cap.cover + least_plate - plate.height.outside(job.stock)))
}

// Going flush never clears these, so it isn't tried for them.
spec fn outlasts_the_lips(snag: Snag) -> Bool {
  snag is :short_flange(:drip) | :deep_channel | :short_run | :wide_strap
}

proof fn some_snags_outlast_the_lips(answers: Answers, snag: Snag) {
  claim if answers.snags().has(snag) and outlasts_the_lips(snag) {
    answers.after(:rim(:flush)).snags().has(snag)
  }

  if answers.job() is some(job) and answers.after(:rim(:flush)).job() is some(flush) {
    prove job.piece is :liner(_) or flush == job
    formulas.blank_adds_up(job)
    formulas.shortness_agrees(job, :drip)
  }
}
