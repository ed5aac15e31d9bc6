// How the answers are saved, and how those that an earlier version saved are read.
part of answers

pub Answers is Json {
  is_saved = true
  version = 2
  skip customer
  removed = ["customer"]

  fn upgrade(take old: AnswersV1) -> Answers {
    Answers {
      purpose: old.purpose,
      cap: old.cap,
      liner: old.liner,
      guard: GuardAnswers {
        corner: old.guard.corner,
        corner_height: old.guard.corner_height,
        left_cover: old.guard.left_cover,
        right_cover: old.guard.right_cover,
      },
      stock: old.stock,
      earlier_stocks: old.earlier_stocks,
      place: old.place,
      coating: old.coating,
      color: old.color,
      quantity: old.quantity,
      note: old.note,
    }
  }
}

// The tablet is shared, so what's saved of the answers tells nothing of whose they are.
pub proof fn the_name_is_never_saved(answers: Answers, customer: Text) {
  tested claim json.encode(Answers { ..answers, customer }) == json.encode(answers)
}
