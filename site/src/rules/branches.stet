// The promise about the branches that a customer has left, proved for whatever was said on them.
import ./answers { Answers, CapAnswers, LinerAnswers }
import ./steps { reachable }

// Putting anything else in place of an abandoned answer makes no difference.
pub proof fn abandoned_answers_are_ignored(answers: Answers, other: Answers) {
  claim answers.purpose == :cap or end_alike(answers, Answers { ..answers, cap: other.cap })
  claim answers.purpose == :liner or end_alike(answers, Answers { ..answers, liner: other.liner })
  claim answers.purpose == :guard or end_alike(answers, Answers { ..answers, guard: other.guard })
  claim answers.place == :outdoors
    or end_alike(answers, Answers { ..answers, coating: other.coating, color: other.color })
  claim answers.coating == :powder or end_alike(answers, Answers { ..answers, color: other.color })

  spec cap = CapAnswers { ..answers.cap, drip_size: other.cap.drip_size }
  claim answers.cap.drips != :neither or end_alike(answers, Answers { ..answers, cap })

  spec liner = LinerAnswers { ..answers.liner, lip: other.liner.lip }
  claim answers.liner.rim == :lips or end_alike(answers, Answers { ..answers, liner })
}

spec fn end_alike(one: Answers, other: Answers) -> Bool {
  one.job() == other.job()
    and one.snags() == other.snags()
    and one.sheet() == other.sheet()
    and reachable(one).has(:sheet) == reachable(other).has(:sheet)
}

// A sheet is never out of reach, and a last step that has no sheet has a snag to explain why.
pub proof fn the_last_step_has_a_sheet_or_a_snag(answers: Answers) {
  claim (answers.sheet() is not none)
    == (reachable(answers).has(:sheet) and answers.snags().is_empty())
}
