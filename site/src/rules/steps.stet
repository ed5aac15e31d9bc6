// The path through the form, which depends on what's been answered.
import ./answers { Answers }
import ./questions { Measure, Purpose }

pub table Step | label: Str  | question: Str {
  purpose      | "Job"       | "What does your piece need to do?"
  wall         | "Wall"      | "How big is the wall?"
  edges        | "Edges"     | "How should the edges go?"
  opening      | "Opening"   | "How big is the recess?"
  clearance    | "Clearance" | "How close should it fit?"
  corner       | "Corner"    | "What kind of corner is it?"
  wings        | "Cover"     | "How much wall should it cover?"
  metal        | "Metal"     | "Which metal, and how thick?"
  place        | "Place"     | "Where will it live?"
  finish       | "Finish"    | "How should it face the weather?"
  joints       | "Joints"    | "How should we close it up?"
  customer     | "Name"      | "Who is it for?"
  sheet        | "Sheet"     | "Your job sheet"
}

pub fn path(answers: Answers) -> List<Step> {
  claim result.has(:wall) == (answers.purpose == :cap) and result.has(:edges) == result.has(:wall)
  claim result.has(:opening) == (answers.purpose == :liner)
    and result.has(:clearance) == result.has(:opening)
  claim result.has(:corner) == (answers.purpose == :guard)
    and result.has(:wings) == result.has(:corner)
  claim result.has(:finish) == (answers.place == :outdoors)
  claim result.has(:joints) == (answers.purpose == :cap or answers.purpose == :liner)
  claim are_in_order(result)

  var steps: List<Step> = match answers.purpose {
    none => [:purpose]
    some(:cap) => [:purpose, :wall, :edges]
    some(:liner) => [:purpose, :opening, :clearance]
    some(:guard) => [:purpose, :corner, :wings]
  }

  steps.extend([:metal, :place])
  if answers.place == :outdoors { steps.push(:finish) }
  if answers.purpose is some(:cap | :liner) { steps.push(:joints) }
  steps.extend([:customer, :sheet])
  steps
}

spec fn are_in_order(steps: [Step]) -> Bool {
  every later in 0..steps.size {
    every earlier in 0..later { Int(steps[earlier]) < Int(steps[later]) }
  }
}

// The steps that can be opened, which end with the first that still needs an answer.
pub fn reachable(answers: Answers) -> List<Step> {
  claim result.is_prefix_of(path(answers)) and result.has(:purpose) and are_in_order(result)

  // Only the lengths and the corner on the customer's own branch, and the place, can hold them up.
  claim result.has(:metal) == answers.is_measured()
  claim result.has(:sheet) == (answers.is_measured() and answers.place is not none)

  var steps = path(answers)
  if steps.find_where(step => not step.is_answered(answers)) is some(at) { steps.truncate(at + 1) }
  steps
}

// If the step that's asked for is out of reach, or on an abandoned branch, the nearest one before
// it is shown.
pub fn shown(answers: Answers, asked: Step) -> Step {
  claim reachable(answers).has(result)
  claim if reachable(answers).has(asked) { result == asked }

  reachable(answers).last_where(it => Int(it) <= Int(asked)) else Step.purpose
}

pub fn Step.is_answered(self, answers: Answers) -> Bool {
  match self {
    :purpose => answers.purpose is not none
    :corner if answers.guard.corner is none => false
    :place => answers.place is not none
    else => @first_unmeasured(answers) is none
  }
}

pub fn Step.first_unmeasured(self, answers: Answers) -> Measure? {
  @measures(answers).first_where(measure => answers.length(measure) is none)
}

pub fn Step.measures(self, answers: Answers) -> List<Measure> {
  match self {
    :wall => [:wall_width, :wall_length]
    :edges => [:cover]
    :opening => [:opening, :depth, :recess_length]
    :clearance => if answers.liner.rim == :lips { [:lip] } else { [] }
    :corner => [:corner_height]
    :wings => [:left_cover, :right_cover]
    :purpose | :metal | :place | :finish | :joints | :customer | :sheet => []
  }
}
