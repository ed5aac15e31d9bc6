// All that a customer has said, including on branches that they've since left, and how each answer
// is recorded.
import json { Json }
import ./answers_v1 { AnswersV1 }
import ./inches { Length, read_length }
import ./job { Color, Ends, Job, Joints, Quantity, Setting, Snag }
import ./job_sheet { JobSheet }
import ./pieces { Cap, Corner, Guard, Liner, Piece }
import ./questions { Clearance, Coating, DripSize, Drips, Measure, Place, Purpose, Rim }
import ./shop { Metal, Stock }

part answers/saving, answers/to_job

pub data Answers {
  purpose: Purpose? = none,
  cap: CapAnswers = CapAnswers {},
  liner: LinerAnswers = LinerAnswers {},
  guard: GuardAnswers = GuardAnswers {},
  stock: Stock = :galvanized_24,
  // For each metal that the customer has left, the thickness that they last had it in.
  earlier_stocks: List<Stock> = [],
  place: Place? = none,
  coating: Coating = :bare,
  color: Color = :red,
  quantity: Quantity = 1,
  customer: Text = "",
  note: Text = "",
}

// Lengths are kept as they were typed. The object's own start blank, so that no default can reach
// the sheet as if it had been measured. `joints` is none until the customer picks.
pub data CapAnswers {
  wall_width: Text = "",
  wall_length: Text = "",
  cover: Text = "3",
  drips: Drips = :both,
  drip_size: DripSize = :usual,
  ends: Ends = :both_open,
  joints: Joints? = none,
}

pub data LinerAnswers {
  opening: Text = "",
  depth: Text = "",
  recess_length: Text = "",
  clearance: Clearance = :easy,
  rim: Rim = :flush,
  lip: Text = "1",
  ends: Ends = :both_open,
  joints: Joints? = none,
}

// The kind of corner is a fact about the object too, so it starts unchosen.
pub data GuardAnswers {
  corner: Corner? = none,
  corner_height: Text = "",
  left_cover: Text = "2",
  right_cover: Text = "2",
}

pub type Answer =
  | purpose(Purpose)
  | measure(Measure, Text)
  | drips(Drips)
  | drip_size(DripSize)
  | clearance(Clearance)
  | rim(Rim)
  | corner(Corner)
  | metal(Metal)
  | stock(Stock)
  | place(Place)
  | coating(Coating)
  | color(Color)
  | ends(Ends)
  | joints(Joints)
  | quantity(Quantity)
  | customer(Text)
  | note(Text)

pub fn Answers.give(edit self, answer: Answer) {
  // An answer is recorded, and changes nothing else. So after taking a branch, going back finds
  // everything as it was.
  claim match answer {
    :purpose(purpose) => self == Answers { ..old self, purpose }
    :measure(measure, text) => @typed(measure) == text and has_same_choices(self, old self)
    :drips(drips) => self == Answers { ..old self, cap: CapAnswers { ..old @cap, drips } }
    :drip_size(drip_size) => self
      == Answers { ..old self, cap: CapAnswers { ..old @cap, drip_size } }
    :clearance(clearance) => self
      == Answers { ..old self, liner: LinerAnswers { ..old @liner, clearance } }
    :rim(rim) => self == Answers { ..old self, liner: LinerAnswers { ..old @liner, rim } }
    :corner(corner) => self == Answers { ..old self, guard: GuardAnswers { ..old @guard, corner } }
    :metal(metal) => @stock.metal == metal and differs_only_in_stock(self, old self)
    :stock(stock) => @stock == stock and differs_only_in_stock(self, old self)
    :place(place) => self == Answers { ..old self, place }
    :coating(coating) => self == Answers { ..old self, coating }
    :color(color) => self == Answers { ..old self, color }
    :ends(ends) if @purpose == :cap => self
      == Answers { ..old self, cap: CapAnswers { ..old @cap, ends } }
    :ends(ends) if @purpose == :liner => self
      == Answers { ..old self, liner: LinerAnswers { ..old @liner, ends } }
    :joints(joints) if @purpose == :cap => self
      == Answers { ..old self, cap: CapAnswers { ..old @cap, joints } }
    :joints(joints) if @purpose == :liner => self
      == Answers { ..old self, liner: LinerAnswers { ..old @liner, joints } }
    :ends(_) | :joints(_) => self == old self
    :quantity(quantity) => self == Answers { ..old self, quantity }
    :customer(customer) => self == Answers { ..old self, customer }
    :note(note) => self == Answers { ..old self, note }
  }

  claim every other: Measure {
    (answer is :measure(measure, _) and measure == other) or @typed(other) == old @typed(other)
  }

  match answer {
    :purpose(purpose) => @purpose = purpose
    :measure(measure, text) => @typed(measure) = text
    :drips(drips) => @cap.drips = drips
    :drip_size(size) => @cap.drip_size = size
    :clearance(clearance) => @liner.clearance = clearance
    :rim(rim) => @liner.rim = rim
    :corner(corner) => @guard.corner = corner
    :metal(metal) => {
      @remember_stock()
      @stock = @earlier_stocks.first_where(it => it.metal == metal) else metal.usual
    }
    :stock(stock) => {
      @remember_stock()
      @stock = stock
    }
    :place(place) => @place = place
    :coating(coating) => @coating = coating
    :color(color) => @color = color
    :ends(ends) if @purpose == :cap => @cap.ends = ends
    :ends(ends) if @purpose == :liner => @liner.ends = ends
    :joints(joints) if @purpose == :cap => @cap.joints = joints
    :joints(joints) if @purpose == :liner => @liner.joints = joints
    :ends(_) | :joints(_) => {}
    :quantity(quantity) => @quantity = quantity
    :customer(name) => @customer = name
    :note(note) => @note = note
  }
}

fn Answers.remember_stock(edit self) {
  metal = @stock.metal
  @earlier_stocks.retain(it => it.metal != metal)
  @earlier_stocks.push(@stock)
}

spec fn has_same_choices(one: Answers, other: Answers) -> Bool {
  one == Answers { ..other, cap: one.cap, liner: one.liner, guard: one.guard }
    and (one.cap.drips, one.cap.drip_size) == (other.cap.drips, other.cap.drip_size)
    and (one.liner.clearance, one.liner.rim) == (other.liner.clearance, other.liner.rim)
    and (one.cap.ends, one.cap.joints) == (other.cap.ends, other.cap.joints)
    and (one.liner.ends, one.liner.joints) == (other.liner.ends, other.liner.joints)
    and one.guard.corner == other.guard.corner
}

spec fn differs_only_in_stock(one: Answers, other: Answers) -> Bool {
  one == Answers { ..other, stock: one.stock, earlier_stocks: one.earlier_stocks }
}

pub fn Answers.after(take self, answer: Answer) -> Answers {
  @give(answer)
  self
}

pub fn Answers.typed(self, measure: Measure) -> edit Text {
  match measure {
    :wall_width => @cap.wall_width
    :wall_length => @cap.wall_length
    :cover => @cap.cover
    :opening => @liner.opening
    :depth => @liner.depth
    :recess_length => @liner.recess_length
    :lip => @liner.lip
    :corner_height => @guard.corner_height
    :left_cover => @guard.left_cover
    :right_cover => @guard.right_cover
  }
}

pub fn Answers.length(self, measure: Measure) -> Length? { try_length(@typed(measure)) }

fn try_length(typed: Str) -> Length? {
  read_length(typed) catch _ { return none }
}

// The thickness that choosing a metal brings back is the last that it had, whatever came between.
pub proof fn each_metal_remembers_its_thickness(answers: Answers, answer: Answer, metal: Metal) {
  spec remembered = answers.after(:metal(metal)).stock
  spec later = answers.after(answer)
  claim if answers.stock.metal == metal { remembered == answers.stock }
  claim if later.stock.metal != metal { later.after(:metal(metal)).stock == remembered }
}
