// The frame of the page, and the step that it shows.
import icons { Icon }
import ./form/object_steps {
  ClearanceStep, CornerStep, EdgesStep, OpeningStep, WallStep, WingsStep,
}
import ./form/order_steps { CustomerStep, FinishStep, MetalStep, PlaceStep }
import ./form/preview { Preview }
import ./form/progress { BackButton, Progress }
import ./form/snags { Snags }
import ./form/welcome { Welcome }
import ./visit

view Page() {
  <div class="counter light">
    <header>
      <p class="shop-name"><Icon name={icons.corner_down_right}/>"Get It Bent to Fit"</p>
      <Progress/>
    </header>
    <main class="step-{visit.step.name}">
      match visit.step {
        :purpose => {
          <Heading/>
          <Welcome/>
        }
        else => <div class="workbench"><Questions key={visit.step}/><Preview/><Snags/></div>
      }
    </main>
  </div>
}

// It takes the focus, so that a screen reader begins each step with its question.
view Heading() {
  <h1 tabindex="-1" autofocus>{visit.step.question}</h1>
}

view Questions() {
  <form on.submit={visit.go_on()}>
    <Heading/>
    match visit.step {
      :wall => <WallStep/>
      :edges => <EdgesStep/>
      :opening => <OpeningStep/>
      :clearance => <ClearanceStep/>
      :corner => <CornerStep/>
      :wings => <WingsStep/>
      :metal => <MetalStep/>
      :place => <PlaceStep/>
      :finish => <FinishStep/>
      :customer => <CustomerStep/>
      :purpose | :sheet => {}
    }
    <footer>
      <BackButton/>
      <button class="chunky primary">"Next"<Icon name={icons.arrow_right}/></button>
    </footer>
  </form>
}
