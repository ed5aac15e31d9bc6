// The row of steps, and the parts that every step has.
import icons { Icon }
import ../visit

pub view Progress() {
  <nav aria-label="Steps">
    <ol>
      for step in visit.path {
        <li>
          <button
            aria-current={if step == visit.step { "step" }}
            disabled={not visit.reachable.has(step)}
            on.click={visit.go_to(step)}
          >
            {step.label}
          </button>
        </li>
      }
    </ol>
  </nav>
}

// It takes the focus, so that a screen reader begins each step with its question.
pub view Heading(text: Str) {
  <h1 tabindex="-1" autofocus>{text}</h1>
}

pub view BackButton() {
  <button type="button" class="chunky" on.click={visit.go_back()}>
    <Icon name={icons.arrow_left}/>"Back"
  </button>
}
