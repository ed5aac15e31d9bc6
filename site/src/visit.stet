// One customer's visit to the counter: their answers, and the step that they're on.
import json
import router
import storage
import ./rules/answers { Answer, Answers }
import ./rules/steps { Step }

// The answers outlast a reload. Each tab has its own, so that two customers can't mix theirs up.
const saved_key = "answers"
live saved = storage.slot(saved_key, Answers {}, area: :session)

// A browser can bring back a closed tab's storage, so the name and phone are only held here.
var customer = ""
pub live given = @saved.value.after(:customer(@customer))

task on_opening { erase_old_or_unreadable_text() }

// Earlier versions saved the name. So any text that this one wouldn't have written is erased, even
// if its answers then can't be saved again, and so are the copies that a slot keeps of such text.
pub fn erase_old_or_unreadable_text() {
  answers = copy @saved.value
  if Storage.get(:session, saved_key) is some(text) and text != json.encode(answers) {
    _ = Storage.set(:session, saved_key, none)
    @saved.set(answers)
  }

  for kind in ["replaced", "unread"] { _ = Storage.set(:session, "{saved_key}.{kind}", none) }
}

// The step on which Next was pressed too soon, where whatever is missing is then pointed out.
var refused_step: Step? = none
pub var refusal_count = 0

pub live path = steps.path(@given)
pub live reachable = steps.reachable(@given)

// The step is in the address, so that the tablet's Back button goes back one step.
live asked_step = Step.from_name(router.query("step") else "") else Step.purpose
pub live step = steps.shown(@given, @asked_step)
pub live shows_what_is_missing = @refused_step == @step

pub fn give(answer: Answer) {
  // If the address is ahead of the answers, the form mustn't leap there in the middle of typing.
  if @step != @asked_step { router.replace("?step={@step.name}") }
  match answer {
    :customer(name) => @customer = name
    else => @saved.change(answers => answers.give(answer))
  }
}

pub fn start_over() {
  go_to(:purpose)
  @customer = ""
  @saved.set(Answers {})
}

pub fn go_to(next: Step) {
  @refused_step = none
  if next != @step { router.push("?step={next.name}") }
}

pub fn go_on() {
  if @step.is_answered(@given) {
    move_by(1)
  } else {
    @refused_step = @step
    @refusal_count += 1
    if @step.first_unmeasured(@given) is some(measure) { Window.focus("measure-{measure.name}") }
  }
}

pub fn go_back() { move_by(-1) }

fn move_by(count: Int) {
  position = @path.find(@step) else panic("the step that's shown is on the path")
  if @path.get(position + count) is some(next) { go_to(next) }
}
