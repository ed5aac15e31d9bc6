// Takes a red box's words apart, as a customer would, so that a test can do just what it says.
import ./answers { Answer, Answers }
import ./inches { Length, read_length }
import ./orders { run_of }
import ./questions { DripSize, Measure, Purpose }

pub data Directions {
  // Each size that's named, at the bottom of its range and at the top.
  least: List<Answer> = [],
  most: List<Answer> = [],
  // The cover and the edges to give up.
  cuts: List<Answer> = [],
  // The wider wall or opening that the rest counts on.
  widening: List<Answer> = [],
  // How much the blank is over a sheet's width.
  excess: Length? = none,
  is_said_to_work: Bool = false,
}

pub fn directions_in(words: Str, purpose: Purpose) -> Directions {
  var found = Directions {}
  for sentence in words.split_text(". ") { found.read(sentence, purpose) }
  found
}

pub fn following(take answers: Answers, changes: [Answer]) -> Answers {
  for change in changes { answers.give(change) }
  answers
}

fn Directions.read(edit self, sentence: Str, purpose: Purpose) {
  if ["would work", "would make room", "we can line"].any(it => sentence.contains(it)) {
    @is_said_to_work = true
  }

  if size_named(sentence, purpose) is some((question, least)) {
    @least.push(answer_to(question, least))
    @most.push(answer_to(question, size_after(sentence, "up to ") else least))
  }

  if sentence.contains("has to come off") { @excess = read_length(leading_size(sentence)) }
  if size_after(sentence, "then it's ") is some(excess) { @excess = read_length(excess) }
  if sentence.contains("would make room") { @cuts = cuts_named(sentence) }
  if size_after(sentence, "only if the wall is ") is some(width) {
    @widening = [:measure(:wall_width, width)]
  }

  if size_after(sentence, "only if the opening is ") is some(width) {
    @widening = [:measure(:opening, width)]
  }
}

// The label of the question that a sentence gives a size for, and that size.
fn size_named(sentence: Str, purpose: Purpose) -> (Text, Text)? {
  if size_after(sentence, "A run of ") is some(run) { return (run_of(purpose).label, run) }
  if size_after(sentence, "we can line is ") is some(depth) { return (Measure.depth.label, depth) }
  (question, some(rest)) = sentence.cut_text(": ") else return none
  (question, leading_size(rest.strip_prefix("only ") else rest))
}

fn cuts_named(sentence: Str) -> List<Answer> {
  var cuts = List<Answer>()
  if sentence.contains("off the drip edges") { cuts.push(:drips(:neither)) }
  if sentence.contains("off the lips") { cuts.push(:rim(:flush)) }
  for measure in Measure.all.filter(it => not it.is_fact) {
    if sentence.contains("the {measure.label.lower_ascii()}") {
      cuts.push(:measure(measure, size_after(sentence, " to ") else panic("no size is advised")))
    }
  }

  cuts
}

fn answer_to(question: Str, size: Str) -> Answer {
  if question == "Drip edge size" {
    length = read_length(size)
    drip =
      DripSize.all.first_where(it => it.length == length) else panic("that size isn't on offer")
    return :drip_size(drip)
  }

  :measure(
    Measure.all.first_where(it => it.label == question) else panic("nothing asks that"),
    size,
  )
}

fn size_after(sentence: Str, lead: Str) -> Text? { leading_size(try sentence.cut_text(lead).1) }

fn leading_size(words: Str) -> Text {
  (size, some(_)) = words.cut_text(" in") else panic("no size is advised")
  size
}

test "a range is read at both ends, with the width that it's for" {
  words = "Recess depth: 3/8 in or more would work, up to 3/4 in. That's only if the opening is 5/8 in wide."
  expect directions_in(words, :liner) == Directions {
    least: [:measure(:depth, "3/8")],
    most: [:measure(:depth, "3/4")],
    widening: [:measure(:opening, "5/8")],
    is_said_to_work: true,
  }
}

test "a cut is read with how much has to come off" {
  words = "6 1/8 in has to come off. "
    + "Leaving off the drip edges and cutting the cover down each face to 0.3474 in would make room."
  expect directions_in(words, :cap) == Directions {
    cuts: [:drips(:neither), :measure(:cover, "0.3474")],
    excess: some(6.125),
    is_said_to_work: true,
  }
}
