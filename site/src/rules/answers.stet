// All that a customer has said, including on branches that they've since left. A Job is made from
// the branches that they're on now, and the sheet is made from the Job alone.
import json { Json }
import ./answers_v1 { AnswersV1 }
import ./inches { Length, read_length }
import ./job { Color, Ends, Job, Joints, Quantity, Setting, Snag }
import ./job_sheet { JobSheet }
import ./pieces { Cap, Corner, Guard, Liner, Piece }
import ./questions { Clearance, Coating, DripSize, Drips, Measure, Place, Purpose, Rim }
import ./shop { Metal, Stock }

pub data Answers {
  purpose: Purpose? = none,
  cap: CapAnswers = CapAnswers {},
  liner: LinerAnswers = LinerAnswers {},
  guard: GuardAnswers = GuardAnswers {},
  stock: Stock = :galvanized_24,
  // For each metal that the customer has left, the thickness that they last had it in.
  earlier_stocks: List<Stock> = [],
  place: Place? = none,
  coating: Coating = :bare,
  color: Color = :red,
  quantity: Quantity = 1,
  customer: Text = "",
  note: Text = "",
}

pub Answers is Json {
  is_saved = true
  version = 2
  skip customer
  removed = ["customer"]

  fn upgrade(take old: AnswersV1) -> Answers {
    Answers {
      purpose: old.purpose,
      cap: old.cap,
      liner: old.liner,
      guard: GuardAnswers {
        corner: old.guard.corner,
        corner_height: old.guard.corner_height,
        left_cover: old.guard.left_cover,
        right_cover: old.guard.right_cover,
      },
      stock: old.stock,
      earlier_stocks: old.earlier_stocks,
      place: old.place,
      coating: old.coating,
      color: old.color,
      quantity: old.quantity,
      note: old.note,
    }
  }
}

// Lengths are kept as they were typed. The object's own start blank, so that no default can reach
// the sheet as if it had been measured. `joints` is none until the customer picks.
pub data CapAnswers {
  wall_width: Text = "",
  wall_length: Text = "",
  cover: Text = "3",
  drips: Drips = :both,
  drip_size: DripSize = :usual,
  ends: Ends = :both_open,
  joints: Joints? = none,
}

pub data LinerAnswers {
  opening: Text = "",
  depth: Text = "",
  recess_length: Text = "",
  clearance: Clearance = :easy,
  rim: Rim = :flush,
  lip: Text = "1",
  ends: Ends = :both_open,
  joints: Joints? = none,
}

// The kind of corner is a fact about the object too, so it starts unchosen.
pub data GuardAnswers {
  corner: Corner? = none,
  corner_height: Text = "",
  left_cover: Text = "2",
  right_cover: Text = "2",
}

pub type Answer =
  | purpose(Purpose)
  | measure(Measure, Text)
  | drips(Drips)
  | drip_size(DripSize)
  | clearance(Clearance)
  | rim(Rim)
  | corner(Corner)
  | metal(Metal)
  | stock(Stock)
  | place(Place)
  | coating(Coating)
  | color(Color)
  | ends(Ends)
  | joints(Joints)
  | quantity(Quantity)
  | customer(Text)
  | note(Text)

pub fn Answers.give(edit self, answer: Answer) {
  // An answer is recorded, and changes nothing else. So after taking a branch, going back finds
  // everything as it was.
  claim match answer {
    :purpose(purpose) => self == Answers { ..old self, purpose }
    :measure(measure, text) => @typed(measure) == text and has_same_choices(self, old self)
    :drips(drips) => self == Answers { ..old self, cap: CapAnswers { ..old @cap, drips } }
    :drip_size(drip_size) => self
      == Answers { ..old self, cap: CapAnswers { ..old @cap, drip_size } }
    :clearance(clearance) => self
      == Answers { ..old self, liner: LinerAnswers { ..old @liner, clearance } }
    :rim(rim) => self == Answers { ..old self, liner: LinerAnswers { ..old @liner, rim } }
    :corner(corner) => self == Answers { ..old self, guard: GuardAnswers { ..old @guard, corner } }
    :metal(metal) => @stock.metal == metal and differs_only_in_stock(self, old self)
    :stock(stock) => @stock == stock and differs_only_in_stock(self, old self)
    :place(place) => self == Answers { ..old self, place }
    :coating(coating) => self == Answers { ..old self, coating }
    :color(color) => self == Answers { ..old self, color }
    :ends(ends) if @purpose == :cap => self
      == Answers { ..old self, cap: CapAnswers { ..old @cap, ends } }
    :ends(ends) if @purpose == :liner => self
      == Answers { ..old self, liner: LinerAnswers { ..old @liner, ends } }
    :joints(joints) if @purpose == :cap => self
      == Answers { ..old self, cap: CapAnswers { ..old @cap, joints } }
    :joints(joints) if @purpose == :liner => self
      == Answers { ..old self, liner: LinerAnswers { ..old @liner, joints } }
    :ends(_) | :joints(_) => self == old self
    :quantity(quantity) => self == Answers { ..old self, quantity }
    :customer(customer) => self == Answers { ..old self, customer }
    :note(note) => self == Answers { ..old self, note }
  }

  claim every other: Measure {
    (answer is :measure(measure, _) and measure == other) or @typed(other) == old @typed(other)
  }

  // In particular, nothing that's answered meanwhile touches the branch that was left.
  claim answer.branch(@purpose) == :cap or @cap == old @cap
  claim answer.branch(@purpose) == :liner or @liner == old @liner
  claim answer.branch(@purpose) == :guard or @guard == old @guard
  claim answer is :coating(_) or @coating == old @coating
  claim answer is :color(_) or @color == old @color
  claim answer is :drip_size(_) or @cap.drip_size == old @cap.drip_size
  claim answer is :measure(:lip, _) or @liner.lip == old @liner.lip

  match answer {
    :purpose(purpose) => @purpose = purpose
    :measure(measure, text) => @typed(measure) = text
    :drips(drips) => @cap.drips = drips
    :drip_size(size) => @cap.drip_size = size
    :clearance(clearance) => @liner.clearance = clearance
    :rim(rim) => @liner.rim = rim
    :corner(corner) => @guard.corner = corner
    :metal(metal) => {
      @remember_stock()
      @stock = @earlier_stocks.first_where(it => it.metal == metal) else metal.usual
    }
    :stock(stock) => {
      @remember_stock()
      @stock = stock
    }
    :place(place) => @place = place
    :coating(coating) => @coating = coating
    :color(color) => @color = color
    :ends(ends) if @purpose == :cap => @cap.ends = ends
    :ends(ends) if @purpose == :liner => @liner.ends = ends
    :joints(joints) if @purpose == :cap => @cap.joints = joints
    :joints(joints) if @purpose == :liner => @liner.joints = joints
    :ends(_) | :joints(_) => {}
    :quantity(quantity) => @quantity = quantity
    :customer(name) => @customer = name
    :note(note) => @note = note
  }
}

fn Answers.remember_stock(edit self) {
  metal = @stock.metal
  @earlier_stocks.retain(it => it.metal != metal)
  @earlier_stocks.push(@stock)
}

spec fn has_same_choices(one: Answers, other: Answers) -> Bool {
  one == Answers { ..other, cap: one.cap, liner: one.liner, guard: one.guard }
    and (one.cap.drips, one.cap.drip_size) == (other.cap.drips, other.cap.drip_size)
    and (one.liner.clearance, one.liner.rim) == (other.liner.clearance, other.liner.rim)
    and (one.cap.ends, one.cap.joints) == (other.cap.ends, other.cap.joints)
    and (one.liner.ends, one.liner.joints) == (other.liner.ends, other.liner.joints)
    and one.guard.corner == other.guard.corner
}

spec fn differs_only_in_stock(one: Answers, other: Answers) -> Bool {
  one == Answers { ..other, stock: one.stock, earlier_stocks: one.earlier_stocks }
}

spec fn Answer.branch(self, current: Purpose?) -> Purpose? {
  match self {
    :measure(measure, _) => measure.purpose
    :drips(_) | :drip_size(_) => :cap
    :clearance(_) | :rim(_) => :liner
    :corner(_) => :guard
    :ends(_) | :joints(_) => current
    else => none
  }
}

pub fn Answers.after(take self, answer: Answer) -> Answers {
  @give(answer)
  self
}

pub fn Answers.typed(self, measure: Measure) -> edit Text {
  match measure {
    :wall_width => @cap.wall_width
    :wall_length => @cap.wall_length
    :cover => @cap.cover
    :opening => @liner.opening
    :depth => @liner.depth
    :recess_length => @liner.recess_length
    :lip => @liner.lip
    :corner_height => @guard.corner_height
    :left_cover => @guard.left_cover
    :right_cover => @guard.right_cover
  }
}

pub fn Answers.length(self, measure: Measure) -> Length? { try_length(@typed(measure)) }

fn try_length(typed: Str) -> Length? {
  read_length(typed) catch _ { return none }
}

// This is none until the form is filled in, and for as long as the job has a snag.
pub fn Answers.sheet(self) -> JobSheet? {
  claim (result is not none) == (@place is not none and @job() is some(job) and job.can_be_made())
  claim if result is some(sheet) { @job() == sheet.job }

  if @place is none { return none }
  JobSheet.of(try @job())
}

pub fn Answers.snags(self) -> List<Snag> { @job()?.snags() else [] }

// The job so far, which is none until everything on the customer's branch has been measured.
pub fn Answers.job(self) -> Job? {
  claim (result is not none) == @is_measured()
  claim if result is some(job) { is_as_measured(job, self) and is_as_ordered(job, self) }
  claim if result is some(job) { is_closed_as_chosen(job, self) }

  (piece, run) = try match try @purpose {
    :cap => @cap.piece_and_run()
    :liner => @liner.piece_and_run()
    :guard => @guard.piece_and_run()
  }

  job = Job {
    piece,
    run,
    stock: @stock,
    quantity: @quantity,
    setting: @setting(),
    ends: @ends(),
    customer: @customer,
    note: @note,
  }

  Job { ..job, joints: if job.has_joints() { @joints() } else { :butted } }
}

pub fn Answers.ends(self) -> Ends {
  match @purpose {
    some(:cap) => @cap.ends
    some(:liner) => @liner.ends
    else => :both_open
  }
}

// How the sections are joined, if the run is long enough to have several.
pub fn Answers.joints(self) -> Joints {
  usual: Joints = if @place == :outdoors { :strapped } else { :butted }
  match @purpose {
    some(:cap) => @cap.joints else usual
    some(:liner) => @liner.joints else usual
    else => :butted
  }
}

// Whether every length on the customer's branch can be read, and a guard has its corner, whatever
// has been said elsewhere.
pub spec fn Answers.is_measured(self) -> Bool {
  match @purpose {
    none => false
    some(:cap) => @has(:wall_width) and @has(:wall_length) and @has(:cover)
    some(:liner) => @has(:opening)
      and @has(:depth)
      and @has(:recess_length)
      and (@liner.rim == :flush or @has(:lip))
    some(:guard) => @guard.corner is not none
      and @has(:corner_height)
      and @has(:left_cover)
      and @has(:right_cover)
  }
}

spec fn Answers.has(self, measure: Measure) -> Bool { @length(measure) is not none }

spec fn is_as_measured(job: Job, answers: Answers) -> Bool {
  match job.piece {
    :cap(cap) => answers.purpose == :cap
      and answers.length(:wall_width) == cap.wall_width
      and answers.length(:wall_length) == job.run
      and answers.length(:cover) == cap.cover
      and has_chosen_drips(cap, answers.cap)
    :liner(liner) => answers.purpose == :liner
      and answers.length(:opening) == liner.opening
      and answers.length(:depth) == liner.depth
      and answers.length(:recess_length) == job.run
      and answers.liner.clearance.gap == liner.clearance
      and if answers.liner.rim == :lips {
        answers.length(:lip) == liner.lip
      } else {
        liner.lip is none
      }
    :guard(guard) => answers.purpose == :guard
      and answers.length(:left_cover) == guard.left
      and answers.length(:right_cover) == guard.right
      and answers.length(:corner_height) == job.run
      and answers.guard.corner == guard.corner
  }
}

spec fn has_chosen_drips(cap: Cap, chosen: CapAnswers) -> Bool {
  size = chosen.drip_size.length
  match chosen.drips {
    :both => cap.front_drip == size and cap.back_drip == size
    :front => cap.front_drip == size and cap.back_drip is none
    :neither => cap.front_drip is none and cap.back_drip is none
  }
}

spec fn is_as_ordered(job: Job, answers: Answers) -> Bool {
  is_outdoors = answers.place == :outdoors
  has_chosen_finish = match job.setting {
    :indoors => not is_outdoors
    :outdoors(:bare) => is_outdoors and answers.coating == :bare
    :outdoors(:clear) => is_outdoors and answers.coating == :clear
    :outdoors(:powder(color)) =>
      is_outdoors and answers.coating == :powder and answers.color == color
  }

  has_chosen_finish
    and job.stock == answers.stock
    and job.quantity == answers.quantity
    and job.customer == answers.customer
    and job.note == answers.note
}

spec fn is_closed_as_chosen(job: Job, answers: Answers) -> Bool {
  (ends, picked) = match job.piece {
    :cap(_) => (answers.cap.ends, answers.cap.joints)
    :liner(_) => (answers.liner.ends, answers.liner.joints)
    :guard(_) => return job.ends == :both_open and job.joints == :butted
  }

  wants_straps = picked == :strapped or (picked is none and answers.place == :outdoors)
  job.ends == ends and (job.joints == :strapped) == (wants_straps and job.has_joints())
}

fn Answers.setting(self) -> Setting {
  if @place != :outdoors { return :indoors }
  match @coating {
    :bare => :outdoors(:bare)
    :clear => :outdoors(:clear)
    :powder => :outdoors(:powder(@color))
  }
}

fn CapAnswers.piece_and_run(self) -> (Piece, Length)? {
  cap = Cap {
    wall_width: try try_length(@wall_width),
    cover: try try_length(@cover),
    front_drip: if @drips == :neither { none } else { @drip_size.length },
    back_drip: if @drips == :both { @drip_size.length } else { none },
  }

  (:cap(cap), try try_length(@wall_length))
}

fn LinerAnswers.piece_and_run(self) -> (Piece, Length)? {
  liner = Liner {
    opening: try try_length(@opening),
    depth: try try_length(@depth),
    clearance: @clearance.gap,
    lip: if @rim == :lips { try try_length(@lip) } else { none },
  }

  (:liner(liner), try try_length(@recess_length))
}

fn GuardAnswers.piece_and_run(self) -> (Piece, Length)? {
  guard = Guard {
    corner: try @corner,
    left: try try_length(@left_cover),
    right: try try_length(@right_cover),
  }

  (:guard(guard), try try_length(@corner_height))
}

// The thickness that choosing a metal brings back is the last that it had, whatever came between.
pub proof fn each_metal_remembers_its_thickness(answers: Answers, answer: Answer, metal: Metal) {
  spec remembered = answers.after(:metal(metal)).stock
  spec later = answers.after(answer)
  claim if answers.stock.metal == metal { remembered == answers.stock }
  claim if later.stock.metal != metal { later.after(:metal(metal)).stock == remembered }
}

// The tablet is shared, so what's saved of the answers tells nothing of whose they are.
pub proof fn the_name_is_never_saved(answers: Answers, customer: Text) {
  tested claim json.encode(Answers { ..answers, customer }) == json.encode(answers)
}
