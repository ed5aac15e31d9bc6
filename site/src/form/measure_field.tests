import test_tabs { open_tab }

with test_tabs

type Field = Measure where it is :opening | :depth
type Gesture = write(field: Field, is_finished: Bool) | enter | next

// The recess's length stays blank, so that the form never moves on.
test "a bad length is marked once it's left or sent, and not while it's typed" (
  gestures: [Gesture; 6],
) {
  set_time_limit(120s)
  tab = open_tab("/")
  tab.click("Line a recess")
  tab.focus("Opening width")
  var was_sent = false
  for gesture in gestures {
    match gesture {
      :write(field, is_finished) =>
        tab.type(field.label, if is_finished { "7 5/8" } else { "7 5/" })
      :enter => tab.press("enter")
      :next => tab.press_in("Next", "enter")  // A click would need Chromium, which is slow.
    }

    was_sent = was_sent or gesture is :enter | :next
    for measure in [Measure.opening, Measure.depth, Measure.recess_length] {
      typed = tab.value(measure.label)
      is_bad = typed == "7 5/" or (typed == "" and was_sent)
      is_being_typed = gesture is :write(field, _) and field == measure
      is_marked = tab.attribute(measure.label, "aria-invalid") == "true"
      expect is_marked == (is_bad and not is_being_typed)
    }
  }
}
