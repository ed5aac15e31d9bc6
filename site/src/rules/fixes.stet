// The changes that a customer is offered for a snag. Likely ones are proposed, and each is then
// tried on a copy of their answers, so that only those that really work are shown.
import ./answers { Answer, Answers }
import ./bending { Part }
import ./depths { depth_limit, greatest_depth }
import ./inches { Inches, down_to_tape, on_tape, up_to_tape }
import ./job { Job, Snag }
import ./questions { Clearance, DripSize }
import ./resizing { measure_for }
import ./shop { Stock, least_plate, sheet_width }
import ./sizes { least_size }

pub data Fix { key label: Text, answer: Answer }

pub fn fixes_for(answers: Answers, snag: Snag) -> List<Fix> {
  // A fix clears its snag, and doesn't cause another.
  claim every fix in result {
    answers.job() is some(before)
      and answers.after(fix.answer).job() is some(after)
      and every left in after.snags() { left != snag and before.snags().has(left) }
  }

  // It never does so by pretending that the customer's object is a different size.
  claim every fix in result { not (fix.answer is :measure(measure, _) and measure.is_fact) }
  claim every fix in result {
    if fix.answer is :measure(measure, _) { measure is :cover | :lip | :left_cover | :right_cover }
  }

  // Nor does it swap the object for another.
  claim every fix in result { fix.answer is not (:purpose(_) | :corner(_)) }

  // No button loosens the fit, and one that's about the clearance tightens it.
  spec chosen_gap = answers.liner.clearance.gap
  claim every fix in result { answers.after(fix.answer).liner.clearance.gap <= chosen_gap }
  claim every fix in result {
    if fix.answer is :clearance(fit) { fit.gap < chosen_gap }
  }

  // If going flush is all that it takes, that's offered whatever the snag.
  claim if answers.snags().has(snag) and answers.after(:rim(:flush)).snags().is_empty() {
    result.has(Fix { label: "Leave off the lips", answer: :rim(:flush) })
  }

  job = answers.job() else return []
  var fixes = ideas(job, snag).filter_map(group => {
    group.first_where(fix => works(answers, job, snag, fix.answer))
  })

  prove every fix in fixes { answers.after(fix.answer).liner.clearance.gap <= chosen_gap }

  is_flush_enough = answers.after(no_lips.answer).job() is some(flush) and flush.snags().is_empty()
  if is_flush_enough and not fixes.has(no_lips) { fixes.insert(0, no_lips) }
  fixes
}

fn works(answers: Answers, before: Job, snag: Snag, answer: Answer) -> Bool {
  if answer is :measure(measure, _) and measure.is_fact { return false }
  after = answers.after(answer).job() else return false
  after.snags().all(left => left != snag and before.snags().has(left))
}

// Each group is one idea, with its smallest change first.
fn ideas(job: Job, snag: Snag) -> List<List<Fix>> {
  claim every group in result {
    every fix in group { fix.answer is not (:purpose(_) | :corner(_)) }
  }

  claim every group in result {
    every fix in group {
      if fix.answer is :clearance(fit) { job.piece is :liner(liner) and fit.gap < liner.clearance }
    }
  }

  match snag {
    :short_flange(:drip) => [larger_drips(), other_stocks(job.stock), [no_drips]]
    :short_flange(:floor | :side) => [tighter_fits(job), other_stocks(job.stock), [no_lips]]
    :short_flange(part) => [more_cover(job, part), other_stocks(job.stock), [no_lips]]
    :deep_channel => [less_cover(job), tighter_fits(job)]
    :wide_blank => [[no_drips], [no_lips]]
    :short_run => [tighter_fits(job)]
    :short_strap_flange(_) | :deep_strap => [
      tighter_fits(job),
      nearest_stocks(job.stock),
      [no_straps],
    ]
    :wide_strap => [cover_for_strap(job), nearest_stocks(job.stock), [no_straps]]
    :small_plate => [
      cover_for_plate(job),
      tighter_fits(job),
      nearest_stocks(job.stock),
      [no_plates],
    ]
  }
}

const no_drips = Fix { label: "Leave off the drip edges", answer: :drips(:neither) }
const no_lips = Fix { label: "Leave off the lips", answer: :rim(:flush) }
const no_straps = Fix { label: "Butt the joints", answer: :joints(:butted) }
const no_plates = Fix { label: "Leave the ends open", answer: :ends(:both_open) }

fn larger_drips() -> List<Fix> {
  DripSize.all.map(size => {
    Fix { label: "Use a {on_tape(size.length)} drip edge", answer: :drip_size(size) }
  })
}

fn tighter_fits(job: Job) -> List<Fix> {
  :liner(liner) = job.piece else return []
  Clearance.all.reversed().filter(fit => fit.gap < liner.clearance).map(fit => {
    Fix { label: "Tighten the clearance to {on_tape(fit.gap)}", answer: :clearance(fit) }
  })
}

// Keeping the customer's metal matters most, and then keeping its thickness.
fn other_stocks(chosen: Stock) -> List<Fix> {
  claim every fix in result { fix.answer is :stock(_) }

  by_likeness = Stock.all.sorted_by(stock => (stock.metal != chosen.metal, -stock.thickness.units))
  by_likeness.map(switch_to)
}

// A strap or a plate changes size with the thickness, so it may need thicker metal or thinner.
fn nearest_stocks(chosen: Stock) -> List<Fix> {
  claim every fix in result { fix.answer is :stock(_) }

  Stock.all
    .sorted_by(it => (it.metal != chosen.metal, (it.thickness - chosen.thickness).abs()))
    .map(switch_to)
}

fn switch_to(stock: Stock) -> Fix {
  Fix { label: "Switch to {stock.label()}", answer: :stock(stock) }
}

fn more_cover(job: Job, part: Part) -> List<Fix> {
  measure = measure_for(part) else return []
  least = least_size(job, part) else return []
  [Fix { label: "Cover {on_tape(least)}", answer: :measure(measure, on_tape(least)) }]
}

fn less_cover(job: Job) -> List<Fix> {
  if job.piece is not :cap(_) { return [] }
  [cap_cover(greatest_depth(job) else depth_limit(job))]
}

fn cover_for_strap(job: Job) -> List<Fix> {
  :cap(cap) = job.piece else return []
  cut_from_each_leg = Inches.units((job.widest_blank() - sheet_width).units.ceil_div(2))
  [cap_cover(down_to_tape(cap.cover - cut_from_each_leg))]
}

fn cover_for_plate(job: Job) -> List<Fix> {
  :cap(cap) = job.piece else return []
  plate = job.plate() else return []
  [cap_cover(up_to_tape(cap.cover + least_plate - plate.height.outside(job.stock)))]
}

fn cap_cover(size: Inches) -> Fix {
  Fix { label: "Cover {on_tape(size)}", answer: :measure(:cover, on_tape(size)) }
}
