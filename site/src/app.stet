// The frame of the page, and the step that it shows.
import icons { Icon }
import widgets/dialog
import ./form/joints_step { JointsStep }
import ./form/object_steps {
  ClearanceStep, CornerStep, EdgesStep, OpeningStep, WallStep, WingsStep,
}
import ./form/order_steps { CustomerStep, FinishStep, MetalStep, PlaceStep }
import ./form/preview { Preview }
import ./form/progress { BackButton, Heading, Progress }
import ./form/snags { Snags }
import ./form/welcome { Welcome }
import ./sheet/sheet_step { SheetStep }
import ./visit

// Answers are only cleared once the customer has agreed, and otherwise only change one at a time.
// The exception is saved text that may hold a name, which is erased when the page opens.
claim before visit.start_over() { dialog.confirm returned true }

claim never uses Storage.set except [
  visit.give,
  visit.start_over,
  visit.erase_old_or_unreadable_text,
]

action ask_to_start_over() {
  skip if running

  is_sure = await dialog.confirm(
    "Start a new job?",
    detail: "This clears every answer. Print the job sheet first if you need it.",
    accept: "Clear it all",
    decline: "Keep this job",
    is_destructive: true,
  )
  if is_sure { visit.start_over() }
}

view Page() {
  <div class="counter light">
    <header>
      <p class="shop-name"><Icon name={icons.corner_down_right}/>"Get It Bent to Fit"</p>
      <Progress/>
      <button class="ghost" disabled={visit.given.purpose is none} on.click={ask_to_start_over()}>
        <Icon name={icons.rotate_ccw}/>
        "New job"
      </button>
    </header>
    <main class="step-{visit.step.name}">
      match visit.step {
        :purpose => {
          <Heading text={visit.step.question}/>
          <Welcome/>
        }
        :sheet => <SheetStep/>
        else => <div class="workbench"><Questions key={visit.step}/><Preview/><Snags/></div>
      }
    </main>
    <dialog.ConfirmDialog/>
  </div>
}

view Questions() {
  <form on.submit={visit.go_on()}>
    <Heading text={visit.step.question}/>
    match visit.step {
      :wall => <WallStep/>
      :edges => <EdgesStep/>
      :opening => <OpeningStep/>
      :clearance => <ClearanceStep/>
      :corner => <CornerStep/>
      :wings => <WingsStep/>
      :metal => <MetalStep/>
      :place => <PlaceStep/>
      :finish => <FinishStep/>
      :joints => <JointsStep/>
      :customer => <CustomerStep/>
      :purpose | :sheet => {}
    }
    <footer>
      <BackButton/>
      <button class="chunky primary">"Next"<Icon name={icons.arrow_right}/></button>
    </footer>
  </form>
}
