// The picture beside the questions, with a sentence on how the piece keeps its fit.
import ../drawing/picture { Picture }
import ../drawing/run_picture { RunPicture }
import ../rules/questions { Purpose }
import ../visit

pub view Preview() {
  purpose = visit.given.purpose else return
  shows_run = visit.step == :joints

  <figure>
    if shows_run { <RunPicture answers={visit.given}/> } else { <Picture answers={visit.given}/> }
    <figcaption>
      if visit.given.snags().is_empty() {
        <strong>{promise(purpose)}</strong>
      } else {
        <p class="complaint">"We can't bend this yet. The red box says what would work."</p>
      }
      <small>
        if shows_run {
          "Seen from the side. Small parts are enlarged and colored, but it's all the same metal."
        } else {
          "{viewpoint(purpose)} Thickness, gaps and small edges are drawn larger than life."
        }
      </small>
    </figcaption>
  </figure>
}

table promise(purpose: Purpose) -> Str {
  :cap   => "Thicker metal grows outward, so it always fits your wall."
  :liner => "Thicker metal grows inward, so it always fits your opening."
  :guard => "Thicker metal grows away from the wall, so it covers just as much."
}

table viewpoint(purpose: Purpose) -> Str {
  :cap   => "Seen from the end, with the front on the left."
  :liner => "Seen from the end."
  :guard => "Seen from above."
}
