// The changes that a customer is offered for a snag. Likely ones are proposed, and each is then
// tried on a copy of their answers, so that only those that really work are shown.
import ./answers { Answer, Answers }
import ./bending { Part }
import ./depths { depth_limit, greatest_depth }
import ./inches { on_tape }
import ./job { Job, Snag }
import ./questions { Clearance, DripSize }
import ./shop { Stock }
import ./sizes { least_size, measure_for }

pub data Fix { key label: Text, answer: Answer }

pub fn fixes_for(answers: Answers, snag: Snag) -> List<Fix> {
  // A fix clears its snag, and doesn't cause another.
  claim every fix in result {
    answers.job() is some(before)
      and answers.after(fix.answer).job() is some(after)
      and every left in after.snags() { left != snag and before.snags().has(left) }
  }

  // It never does so by pretending that the customer's object is a different size.
  claim every fix in result { not (fix.answer is :measure(measure, _) and measure.is_fact) }
  claim every fix in result {
    if fix.answer is :measure(measure, _) { measure is :cover | :lip | :left_cover | :right_cover }
  }

  // Nor does it swap the object for another.
  claim every fix in result { fix.answer is not (:purpose(_) | :corner(_)) }

  job = answers.job() else return []
  ideas(job, snag).filter_map(group => {
    group.first_where(fix => works(answers, job, snag, fix.answer))
  })
}

fn works(answers: Answers, before: Job, snag: Snag, answer: Answer) -> Bool {
  if answer is :measure(measure, _) and measure.is_fact { return false }
  after = answers.after(answer).job() else return false
  after.snags().all(left => left != snag and before.snags().has(left))
}

// Each group is one idea, with its smallest change first.
fn ideas(job: Job, snag: Snag) -> List<List<Fix>> {
  match snag {
    :short_flange(:drip) => [larger_drips(), other_stocks(job.stock), [no_drips]]
    :short_flange(:floor | :side) => [tighter_fits(), other_stocks(job.stock), [no_lips]]
    :short_flange(part) => [more_cover(job, part), other_stocks(job.stock), [no_lips]]
    :deep_channel => [less_cover(job), tighter_fits()]
    :wide_blank => [[no_drips], [no_lips]]
    :short_run => [tighter_fits()]
  }
}

const no_drips = Fix { label: "Leave off the drip edges", answer: :drips(:neither) }
const no_lips = Fix { label: "Leave off the lips", answer: :rim(:flush) }

fn larger_drips() -> List<Fix> {
  DripSize.all.map(size => {
    Fix { label: "Use a {on_tape(size.length)} drip edge", answer: :drip_size(size) }
  })
}

fn tighter_fits() -> List<Fix> {
  Clearance.all.reversed().map(fit => {
    Fix { label: "Tighten the clearance to {on_tape(fit.gap)}", answer: :clearance(fit) }
  })
}

// Keeping the customer's metal matters most, and then keeping its thickness.
fn other_stocks(chosen: Stock) -> List<Fix> {
  by_likeness = Stock.all.sorted_by(stock => (stock.metal != chosen.metal, -stock.thickness.units))
  by_likeness.map(stock => Fix { label: "Switch to {stock.label()}", answer: :stock(stock) })
}

fn more_cover(job: Job, part: Part) -> List<Fix> {
  measure = measure_for(part) else return []
  least = least_size(job, part) else return []
  [Fix { label: "Cover {on_tape(least)}", answer: :measure(measure, on_tape(least)) }]
}

fn less_cover(job: Job) -> List<Fix> {
  if job.piece is not :cap(_) { return [] }
  most = on_tape(greatest_depth(job) else depth_limit(job))
  [Fix { label: "Cover {most}", answer: :measure(:cover, most) }]
}
