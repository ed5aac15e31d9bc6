// Drawn jobs for tests of advice, most of which are blocked by something.
import ./answers { Answers }
import ./inches { Inches }
import ./pieces { Corner }
import ./questions { Measure, Purpose }

// Sizes near the brake's grip, a plate's least size or a sheet's width, and runs near the brake's
// least length or its greatest.
pub type Small = Inches where 0.0625 <= it <= 1.5
pub type Modest = Inches where 1.75 <= it <= 4
pub type Wide = Inches where 40 <= it <= 48
pub type NearALimit = small(Small) | modest(Modest) | wide(Wide)
pub type Run = Inches where 120 <= it <= 120.75

pub data Order { chosen: Answers, corner: Corner, sizes: [NearALimit; 3], run: Run, is_stub: Bool }

pub fn Order.answers(self, purpose: Purpose) -> Answers {
  var answers = Answers { ..@chosen, purpose }.after(:corner(@corner))
  var sizes = @sizes.map(size => match size {
    :small(it) => "{it}"
    :modest(it) => "{it}"
    :wide(it) => "{it}"
  })

  for measure in Measure.all.filter(it => it.purpose == purpose) {
    typed = if measure is :wall_length | :recess_length | :corner_height {
      "{if @is_stub { @run - 118.25 } else { @run }}"
    } else {
      sizes.remove(0)
    }

    answers.give(:measure(measure, typed))
  }

  answers
}
