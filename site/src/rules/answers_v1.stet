// The format of saved answers that have no version number, in which a guard always has a corner.
// It has its own records, so that a change to today's can't change how old answers are read.
import json { Json }
import ./job { Color, Ends, Joints, Quantity }
import ./pieces { Corner }
import ./questions { Clearance, Coating, DripSize, Drips, Place, Purpose, Rim }
import ./shop { Stock }

pub data AnswersV1 {
  purpose: Purpose? = none,
  cap: CapAnswersV1 = CapAnswersV1 {},
  liner: LinerAnswersV1 = LinerAnswersV1 {},
  guard: GuardAnswersV1 = GuardAnswersV1 {},
  stock: Stock = :galvanized_24,
  earlier_stocks: List<Stock> = [],
  place: Place? = none,
  coating: Coating = :bare,
  color: Color = :red,
  quantity: Quantity = 1,
  customer: Text = "",
  note: Text = "",
}

pub AnswersV1 is Json

// The first page never wrote `ends` or `joints`, but saved/ records that this format may have them.
pub data CapAnswersV1 {
  wall_width: Text = "",
  wall_length: Text = "",
  cover: Text = "3",
  drips: Drips = :both,
  drip_size: DripSize = :usual,
  ends: Ends = :both_open,
  joints: Joints? = none,
}

pub data LinerAnswersV1 {
  opening: Text = "",
  depth: Text = "",
  recess_length: Text = "",
  clearance: Clearance = :easy,
  rim: Rim = :flush,
  lip: Text = "1",
  ends: Ends = :both_open,
  joints: Joints? = none,
}

pub data GuardAnswersV1 {
  corner: Corner = :outside_square,
  corner_height: Text = "",
  left_cover: Text = "2",
  right_cover: Text = "2",
}
