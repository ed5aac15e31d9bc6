// The warning that a wide bend won't seat on a sharp edge, for the Metal step and the job sheet.
import ../rules/inches { on_tape }
import ../rules/job { Job }

pub view EdgeNote(job: Job) {
  radius = job.radius_to_round() else return

  <p class="caution edge-note">
    "Round off any sharp edge under a bend to a {on_tape(radius)} radius, "
    "or the piece will stand slightly off it."
  </p>
}
