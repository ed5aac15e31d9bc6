// Drawn jobs for the tests of advice, most of which are blocked by something.
import ./answers { Answers }
import ./inches { Inches }
import ./pieces { Corner }
import ./questions { Measure, Purpose }
import ./samples { of_length }

// Most sizes are near a limit: the brake's grip, a plate's least size or a sheet's width.
pub type Small = Inches where 0.0625 <= it <= 1.5
pub type Modest = Inches where 1.5 <= it <= 5
pub type Wide = Inches where 38 <= it <= 48
pub type AnySize = Inches where 0.0625 <= it <= 50
pub type DrawnSize = small(Small) | modest(Modest) | wide(Wide) | other(AnySize)

// A run is near the brake's greatest length or, if it's a stub, near its least.
pub type Run = Inches where 120 <= it <= 120.75

pub data Order { chosen: Answers, corner: Corner, sizes: [DrawnSize; 3], run: Run, is_stub: Bool }

pub fn Order.answers(self, purpose: Purpose) -> Answers {
  run: Inches = if @is_stub { @run - 118.25 } else { @run }
  var answers = of_length(Answers { ..@chosen, purpose }.after(:corner(@corner)), "{run}")
  for i, measure in Measure.all.filter(it => it.purpose == purpose and it != run_of(purpose)) {
    answers.give(:measure(measure, @sizes[i].typed()))
  }

  answers
}

// The same sizes, each for another question, so that one draw makes several jobs.
pub fn Order.rotated(self, by: Int) -> Order {
  Order { ..self, sizes: [@sizes[by % 3], @sizes[(by + 1) % 3], @sizes[(by + 2) % 3]] }
}

fn DrawnSize.typed(self) -> Text {
  match self {
    :small(size) => "{size}"
    :modest(size) => "{size}"
    :wide(size) => "{size}"
    :other(size) => "{size}"
  }
}

pub fn with_every_size(take answers: Answers, size: Inches) -> Answers {
  for measure in Measure.all { answers.give(:measure(measure, "{size}")) }
  answers
}

// The question about the object's length.
pub table run_of(purpose: Purpose) -> Measure {
  :cap   => :wall_length
  :liner => :recess_length
  :guard => :corner_height
}

// A question that sizes just one flange, so that the blank grows by as much as its answer does.
pub table width_of(purpose: Purpose) -> Measure {
  :cap   => :wall_width
  :liner => :opening
  :guard => :left_cover
}
