// A field for one length. It says how it read what was typed, so a slip is seen at once.
import ../drawing/tape { Tape }
import ../rules/inches { LengthError, on_tape, read_length }
import ../rules/questions { Measure }
import ../visit

pub view MeasureField(measure: Measure, hint: Str) {
  // Half of a fraction isn't a mistake yet, so complaints wait until the field is left.
  var is_typing = false

  // Enter sends the form without leaving the field.
  task stop_typing_when_sent {
    restart on visit.refusal_count

    @is_typing = false
  }

  live typed = visit.given.typed(measure)
  live is_judged = not @is_typing and (visit.shows_what_is_missing or not @typed.is_blank())
  live error = if @is_judged { error_in(@typed) } else { none }

  <div class="measure">
    <label for="measure-{measure.name}">{measure.label}</label>
    <small id="hint-{measure.name}">{hint}</small>
    <input
      id="measure-{measure.name}"
      autocomplete="off"
      autocapitalize="off"
      spellcheck="false"
      maxlength="24"
      placeholder="inches"
      aria-describedby="hint-{measure.name} reading-{measure.name}"
      aria-invalid={@error is not none}
      value={@typed}
      on.input={
        @is_typing = true
        visit.give(:measure(measure, value))
      }
      on.blur={@is_typing = false}
    />
    <div class="reading" id="reading-{measure.name}">
      if @error is some(error) {
        <p class="complaint" role="alert">{complaint(error)}</p>
      } else if visit.given.length(measure) is some(length) {
        <Tape reading={length}/>
        <p class="echo">"That's {on_tape(length)}"</p>
      }
    </div>
  </div>
}

fn error_in(typed: Str) -> LengthError? {
  _ = read_length(typed) catch error { return error }
  none
}

table complaint(error: LengthError) -> Str {
  :blank      => "We need this measurement."
  :unreadable => "Try it like 7 5/8, 7.625, 8 ft or 194 mm."
  :too_small  => "It has to be at least 1/16 in."
  :too_large  => "That's over 100 ft. Please ask at the counter."
}
