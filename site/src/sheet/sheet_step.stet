// The last step, which has the job sheet or else whatever is blocking it.
import icons { Icon }
import ../form/preview { Preview }
import ../form/progress { BackButton, Heading }
import ../form/snags { Snags }
import ../visit
import ./paper { Paper }

pub view SheetStep() {
  if visit.given.sheet() is some(sheet) {
    <div class="tools">
      <Heading text={visit.step.question}/>
      <BackButton/>
      <button class="chunky primary" on.click={Window.print()}>
        <Icon name={icons.printer}/>"Print"
      </button>
    </div>
    <Paper sheet={sheet}/>
  } else {
    <div class="blocked">
      <div class="stack">
        <Heading text="We can't bend this one yet"/>
        <p>"Your job sheet will appear as soon as this is sorted out."</p>
        <Snags/>
        <div><BackButton/></div>
      </div>
      <Preview/>
    </div>
  }
}
