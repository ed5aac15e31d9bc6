// A job with one of its parts at another size, and the question that would give it that size.
import ./answers { Answers }
import ./bending { Part }
import ./inches { Length }
import ./job { Job }
import ./pieces { Cap, Guard, Liner, Piece }
import ./questions { DripSize, Measure }

pub fn resized(job: Job, part: Part, size: Length) -> Job {
  with_sizes(job, (other, given) => if other == part { size } else { given })
}

pub fn with_sizes(job: Job, size_of: fn(Part, Length) -> Length) -> Job {
  piece: Piece = match job.piece {
    :cap(cap) => :cap(Cap {
      wall_width: size_of(:top, cap.wall_width),
      cover: size_of(:leg, cap.cover),
      front_drip: cap.front_drip.map(given => size_of(:drip, given)),
      back_drip: cap.back_drip.map(given => size_of(:drip, given)),
    })
    :liner(liner) => :liner(Liner {
      opening: size_of(:floor, liner.opening),
      depth: size_of(:side, liner.depth),
      clearance: liner.clearance,
      lip: liner.lip.map(given => size_of(:lip, given)),
    })
    :guard(guard) => :guard(Guard {
      corner: guard.corner,
      left: size_of(:left_wing, guard.left),
      right: size_of(:right_wing, guard.right),
    })
  }

  Job { ..job, piece }
}

// Drip edges and tabs come in set sizes, so nothing is measured for them.
pub table measure_for(part: Part) -> Measure? {
  :top        => :wall_width
  :leg        => :cover
  :drip       => none
  :floor      => :opening
  :side       => :depth
  :lip        => :lip
  :left_wing  => :left_cover
  :right_wing => :right_cover
  :tab        => none
}

// Resizing a part is just what the customer does by answering the question that the advice names.
pub proof fn an_answer_resizes_its_part(answers: Answers, part: Part, typed: Text, drip: DripSize) {
  claim if answers.job() is some(job)
      and measure_for(part) is some(measure)
      and answers.after(:measure(measure, typed)).length(measure) is some(size) {
    answers.after(:measure(measure, typed)).job() == resized(job, part, size)
  }

  claim if answers.job() is some(job) {
    answers.after(:drip_size(drip)).job() == resized(job, :drip, drip.length)
  }
}
