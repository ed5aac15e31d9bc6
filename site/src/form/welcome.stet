// The first step, which asks what the piece has to do.
import ../drawing/picture { Picture }
import ../rules/answers { Answers, LinerAnswers }
import ../rules/questions { Purpose }
import ../visit

pub view Welcome() {
  <p class="promise">"You measure the thing you already have. We work out the metal."</p>
  <div class="purposes">
    for purpose in Purpose.all {
      <button
        class="plain purpose"
        aria-label={purpose.label}
        aria-description={purpose.blurb}
        aria-pressed={visit.given.purpose == purpose}
        on.click={
          visit.give(:purpose(purpose))
          visit.go_on()
        }
      >
        <Picture answers={example(purpose)} is_labeled={false}/>
        <strong>{purpose.label}</strong>
        <span>{purpose.blurb}</span>
      </button>
    }
  </div>
}

table example(purpose: Purpose) -> Answers {
  :cap   => Answers { purpose, stock: :galvanized_16, place: :outdoors }
  :liner => Answers { purpose, stock: :aluminum_125, liner: LinerAnswers { rim: :lips } }
  :guard => Answers { purpose, stock: :copper_48, place: :indoors }
}
