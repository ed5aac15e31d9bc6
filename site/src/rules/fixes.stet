// The changes that a customer is offered for a snag. Likely ones are proposed, and each is then
// tried on a copy of their answers, so that only those that really work are shown.
import ./answers { Answer, Answers }
import ./bending { Flange, Part }
import ./inches { Inches, on_tape, sixteenth }
import ./job { Job, Snag }
import ./questions { Clearance, DripSize, Measure }
import ./shop { Stock }

pub data Fix { key label: Text, answer: Answer }

pub fn fixes_for(answers: Answers, snag: Snag) -> List<Fix> {
  // A fix clears its snag, and doesn't cause another.
  claim every fix in result {
    answers.job() is some(before)
      and answers.after(fix.answer).job() is some(after)
      and every left in after.snags() { left != snag and before.snags().has(left) }
  }

  // It never does so by pretending that the customer's object is a different size.
  claim every fix in result { not (fix.answer is :measure(measure, _) and measure.is_fact) }
  claim every fix in result {
    if fix.answer is :measure(measure, _) { measure is :cover | :lip | :left_cover | :right_cover }
  }

  job = answers.job() else return []
  ideas(answers, job, snag).filter_map(group => {
    group.first_where(fix => works(answers, job, snag, fix.answer))
  })
}

fn works(answers: Answers, before: Job, snag: Snag, answer: Answer) -> Bool {
  if answer is :measure(measure, _) and measure.is_fact { return false }
  after = answers.after(answer).job() else return false
  after.snags().all(left => left != snag and before.snags().has(left))
}

// Each group is one idea, with its smallest change first.
fn ideas(answers: Answers, job: Job, snag: Snag) -> List<List<Fix>> {
  match snag {
    :short_flange(:drip) => [larger_drips(), other_stocks(job.stock), [no_drips]]
    :short_flange(:floor | :side) => [tighter_fits(), other_stocks(job.stock), [no_lips]]
    :short_flange(part) => [more_cover(answers, job, part), other_stocks(job.stock), [no_lips]]
    :wide_blank => [[no_drips], [no_lips]]
    :short_run => [tighter_fits()]
  }
}

const no_drips = Fix { label: "Leave off the drip edges", answer: :drips(:neither) }
const no_lips = Fix { label: "Leave off the lips", answer: :rim(:flush) }

fn larger_drips() -> List<Fix> {
  DripSize.all.map(size => {
    Fix { label: "Use a {on_tape(size.length)} drip edge", answer: :drip_size(size) }
  })
}

fn tighter_fits() -> List<Fix> {
  Clearance.all.reversed().map(fit => {
    Fix { label: "Tighten the clearance to {on_tape(fit.gap)}", answer: :clearance(fit) }
  })
}

// Keeping the customer's metal matters most, and then keeping its thickness.
fn other_stocks(chosen: Stock) -> List<Fix> {
  by_likeness = Stock.all.sorted_by(stock => (stock.metal != chosen.metal, -stock.thickness.units))
  by_likeness.map(stock => Fix { label: "Switch to {stock.label()}", answer: :stock(stock) })
}

fn more_cover(answers: Answers, job: Job, part: Part) -> List<Fix> {
  (measure, least) = least_answer(answers, job, part) else return []
  [Fix { label: "Cover {on_tape(least)}", answer: :measure(measure, on_tape(least)) }]
}

// For a part that's too short, returns the question that sizes it and the least answer that works.
pub fn least_answer(answers: Answers, job: Job, part: Part) -> (Measure, Inches)? {
  measure = try measure_for(part)
  (measure, lengthened(try answers.length(measure), try job.short_flange(part), job.stock))
}

// A drip edge comes in set sizes, so nothing is measured for it.
pub table measure_for(part: Part) -> Measure? {
  :top        => :wall_width
  :leg        => :cover
  :drip       => none
  :floor      => :opening
  :side       => :depth
  :lip        => :lip
  :left_wing  => :left_cover
  :right_wing => :right_cover
}

// A flange grows by as much as the answer that sizes it does.
fn lengthened(given: Inches, flange: Flange, stock: Stock) -> Inches {
  // The result is enough, and one mark less on the tape isn't.
  spec outside = flange.outside(stock) + result - given
  claim outside - 0.0625 < stock.least_flange <= outside

  up_to_tape(given + stock.least_flange - flange.outside(stock))
}

pub fn up_to_tape(length: Inches) -> Inches { sixteenth * length.units.ceil_div(sixteenth.units) }
