// The warning about butted joints outdoors, for the Joints step and the job sheet.
import ../rules/job { Job }

pub view WaterNote(job: Job) {
  if job.lets_water_in() {
    <p class="caution water-note">"Butted joints let water in."</p>
  }
}
