// How the answers are saved, and how those that an earlier version saved are read.
part of answers

pub Answers is Json {
  is_saved = true
  version = 2
  skip customer
  removed = ["customer"]

  fn upgrade(take old: AnswersV1) -> Answers {
    Answers {
      purpose: old.purpose,
      cap: CapAnswers {
        wall_width: old.cap.wall_width,
        wall_length: old.cap.wall_length,
        cover: old.cap.cover,
        drips: old.cap.drips,
        drip_size: old.cap.drip_size,
        ends: old.cap.ends,
        joints: old.cap.joints,
      },
      liner: LinerAnswers {
        opening: old.liner.opening,
        depth: old.liner.depth,
        recess_length: old.liner.recess_length,
        clearance: old.liner.clearance,
        rim: old.liner.rim,
        lip: old.liner.lip,
        ends: old.liner.ends,
        joints: old.liner.joints,
      },
      guard: GuardAnswers {
        corner: old.guard.corner,
        corner_height: old.guard.corner_height,
        left_cover: old.guard.left_cover,
        right_cover: old.guard.right_cover,
      },
      stock: old.stock,
      earlier_stocks: old.earlier_stocks,
      place: old.place,
      coating: old.coating,
      color: old.color,
      quantity: old.quantity,
      note: old.note,
    }
  }
}

// The tablet is shared, so what's saved of the answers tells nothing of whose they are.
pub proof fn the_name_is_never_saved(answers: Answers, customer: Text) {
  tested claim json.encode(Answers { ..answers, customer }) == json.encode(answers)
}
