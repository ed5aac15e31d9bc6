// Answers as the page first saved them, when a guard always had a corner.
import json { Json }
import ./answers { CapAnswers, LinerAnswers }
import ./job { Color, Quantity }
import ./pieces { Corner }
import ./questions { Coating, Place, Purpose }
import ./shop { Stock }

pub data AnswersV1 {
  purpose: Purpose? = none,
  cap: CapAnswers = CapAnswers {},
  liner: LinerAnswers = LinerAnswers {},
  guard: GuardAnswersV1 = GuardAnswersV1 {},
  stock: Stock = :galvanized_24,
  earlier_stocks: List<Stock> = [],
  place: Place? = none,
  coating: Coating = :bare,
  color: Color = :red,
  quantity: Quantity = 1,
  customer: Text = "",
  note: Text = "",
}

pub AnswersV1 is Json

pub data GuardAnswersV1 {
  corner: Corner = :outside_square,
  corner_height: Text = "",
  left_cover: Text = "2",
  right_cover: Text = "2",
}
