// The promise about the branches that a customer has left, proved for whatever was said on them.
import ./answers { Answer, Answers, CapAnswers, LinerAnswers }
import ./job { Joints }
import ./pieces { Corner }
import ./steps { reachable }

// Putting anything else in place of an abandoned answer makes no difference.
pub proof fn abandoned_answers_are_ignored(answers: Answers, other: Answers) {
  claim answers.purpose == :cap or end_alike(answers, Answers { ..answers, cap: other.cap })
  claim answers.purpose == :liner or end_alike(answers, Answers { ..answers, liner: other.liner })
  claim answers.purpose == :guard or end_alike(answers, Answers { ..answers, guard: other.guard })
  claim answers.place == :outdoors
    or end_alike(answers, Answers { ..answers, coating: other.coating, color: other.color })
  claim answers.coating == :powder or end_alike(answers, Answers { ..answers, color: other.color })

  spec cap = CapAnswers { ..answers.cap, drip_size: other.cap.drip_size }
  claim answers.cap.drips != :neither or end_alike(answers, Answers { ..answers, cap })

  spec liner = LinerAnswers { ..answers.liner, lip: other.liner.lip }
  claim answers.liner.rim == :lips or end_alike(answers, Answers { ..answers, liner })
}

// Nor do the joints that were picked, once the run is too short to have any.
pub proof fn a_short_run_ignores_its_joints(answers: Answers, joints: Joints) {
  claim if answers.job() is some(job) and not job.has_joints() {
    end_alike(answers, answers.after(:joints(joints)))
  }
}

spec fn end_alike(one: Answers, other: Answers) -> Bool {
  one.job() == other.job()
    and one.snags() == other.snags()
    and one.sheet() == other.sheet()
    and reachable(one).has(:sheet) == reachable(other).has(:sheet)
}

// A sheet is never out of reach, and a last step that has no sheet has a snag to explain why.
pub proof fn the_last_step_has_a_sheet_or_a_snag(answers: Answers) {
  claim if answers.sheet() returns sheet {
    (sheet is not none) == (reachable(answers).has(:sheet) and answers.snags().is_empty())
  }
}

// A new form has no corner, only picking one gives it that corner, and a guard's sheet is for the
// corner that the form has.
pub proof fn a_guard_is_for_a_picked_corner(answers: Answers, answer: Answer, corner: Corner) {
  claim Answers {}.guard.corner is none
  claim if answers.after(answer).guard.corner == corner {
    answer == :corner(corner) or answers.guard.corner == corner
  }

  claim if answers.sheet() is some(sheet) and sheet.job.piece is :guard(guard) {
    answers.guard.corner == guard.corner
  }
}
