// What stands between the customer and their sheet, with a button for each way past it.
import icons { Icon }
import ../rules/advice { advise }
import ../visit

pub view Snags() {
  live all_advice = advise(visit.given)

  // A fix removes its own button, and the focus then falls back to here.
  <div class="snags" role="status" tabindex="-1">
    for advice in @all_advice {
      <div class="snag">
        <h2><Icon name={icons.triangle_alert}/>{advice.title}</h2>
        <p>{advice.reason}</p>
        <p><strong>{advice.what_would_work}</strong></p>
        if advice.caution is some(caution) { <p>{caution}</p> }
        <div class="fixes">
          for fix in advice.fixes {
            <button type="button" on.click={visit.give(fix.answer)}>{fix.label}</button>
          }
          if advice.fixes.is_empty() {
            <p>"Check your sizes, or ask at the counter about another way."</p>
          }
        </div>
      </div>
    }
  </div>
}
