// The job that the answers come to, which is made from the branches that the customer is on now.
part of answers

// This is none until the form is filled in, and for as long as the job has a snag.
pub fn Answers.sheet(self) -> JobSheet? {
  claim (result is not none) == (@place is not none and @job() is some(job) and job.can_be_made())
  claim if result is some(sheet) { @job() == sheet.job }

  if @place is none { return none }
  JobSheet.of(try @job())
}

pub fn Answers.snags(self) -> List<Snag> { @job()?.snags() else [] }

// The job so far, which is none until everything on the customer's branch has been measured.
pub fn Answers.job(self) -> Job? {
  claim (result is not none) == @is_measured()
  claim if result is some(job) { is_as_measured(job, self) and is_as_ordered(job, self) }
  claim if result is some(job) { is_closed_as_chosen(job, self) }

  (piece, run) = try match try @purpose {
    :cap => @cap.piece_and_run()
    :liner => @liner.piece_and_run()
    :guard => @guard.piece_and_run()
  }

  job = Job {
    piece,
    run,
    stock: @stock,
    quantity: @quantity,
    setting: @setting(),
    ends: @ends(),
    customer: @customer,
    note: @note,
  }

  Job { ..job, joints: if job.has_joints() { @joints() } else { :butted } }
}

pub fn Answers.ends(self) -> Ends {
  match @purpose {
    some(:cap) => @cap.ends
    some(:liner) => @liner.ends
    else => :both_open
  }
}

// How the sections are joined, if the run is long enough to have several.
pub fn Answers.joints(self) -> Joints {
  usual: Joints = if @place == :outdoors { :strapped } else { :butted }
  match @purpose {
    some(:cap) => @cap.joints else usual
    some(:liner) => @liner.joints else usual
    else => :butted
  }
}

// Whether every length on the customer's branch can be read, and a guard has its corner, whatever
// has been said elsewhere.
pub spec fn Answers.is_measured(self) -> Bool {
  match @purpose {
    none => false
    some(:cap) => @has(:wall_width) and @has(:wall_length) and @has(:cover)
    some(:liner) => @has(:opening)
      and @has(:depth)
      and @has(:recess_length)
      and (@liner.rim == :flush or @has(:lip))
    some(:guard) => @guard.corner is not none
      and @has(:corner_height)
      and @has(:left_cover)
      and @has(:right_cover)
  }
}

spec fn Answers.has(self, measure: Measure) -> Bool { @length(measure) is not none }

spec fn is_as_measured(job: Job, answers: Answers) -> Bool {
  match job.piece {
    :cap(cap) => answers.purpose == :cap
      and answers.length(:wall_width) == cap.wall_width
      and answers.length(:wall_length) == job.run
      and answers.length(:cover) == cap.cover
      and has_chosen_drips(cap, answers.cap)
    :liner(liner) => answers.purpose == :liner
      and answers.length(:opening) == liner.opening
      and answers.length(:depth) == liner.depth
      and answers.length(:recess_length) == job.run
      and answers.liner.clearance.gap == liner.clearance
      and if answers.liner.rim == :lips {
        answers.length(:lip) == liner.lip
      } else {
        liner.lip is none
      }
    :guard(guard) => answers.purpose == :guard
      and answers.length(:left_cover) == guard.left
      and answers.length(:right_cover) == guard.right
      and answers.length(:corner_height) == job.run
      and answers.guard.corner == guard.corner
  }
}

spec fn has_chosen_drips(cap: Cap, chosen: CapAnswers) -> Bool {
  size = chosen.drip_size.length
  match chosen.drips {
    :both => cap.front_drip == size and cap.back_drip == size
    :front => cap.front_drip == size and cap.back_drip is none
    :neither => cap.front_drip is none and cap.back_drip is none
  }
}

spec fn is_as_ordered(job: Job, answers: Answers) -> Bool {
  is_outdoors = answers.place == :outdoors
  has_chosen_finish = match job.setting {
    :indoors => not is_outdoors
    :outdoors(:bare) => is_outdoors and answers.coating == :bare
    :outdoors(:clear) => is_outdoors and answers.coating == :clear
    :outdoors(:powder(color)) =>
      is_outdoors and answers.coating == :powder and answers.color == color
  }

  has_chosen_finish
    and job.stock == answers.stock
    and job.quantity == answers.quantity
    and job.customer == answers.customer
    and job.note == answers.note
}

spec fn is_closed_as_chosen(job: Job, answers: Answers) -> Bool {
  (ends, picked) = match job.piece {
    :cap(_) => (answers.cap.ends, answers.cap.joints)
    :liner(_) => (answers.liner.ends, answers.liner.joints)
    :guard(_) => return job.ends == :both_open and job.joints == :butted
  }

  wants_straps = picked == :strapped or (picked is none and answers.place == :outdoors)
  job.ends == ends and (job.joints == :strapped) == (wants_straps and job.has_joints())
}

fn Answers.setting(self) -> Setting {
  if @place != :outdoors { return :indoors }
  match @coating {
    :bare => :outdoors(:bare)
    :clear => :outdoors(:clear)
    :powder => :outdoors(:powder(@color))
  }
}

fn CapAnswers.piece_and_run(self) -> (Piece, Length)? {
  cap = Cap {
    wall_width: try try_length(@wall_width),
    cover: try try_length(@cover),
    front_drip: if @drips == :neither { none } else { @drip_size.length },
    back_drip: if @drips == :both { @drip_size.length } else { none },
  }

  (:cap(cap), try try_length(@wall_length))
}

fn LinerAnswers.piece_and_run(self) -> (Piece, Length)? {
  liner = Liner {
    opening: try try_length(@opening),
    depth: try try_length(@depth),
    clearance: @clearance.gap,
    lip: if @rim == :lips { try try_length(@lip) } else { none },
  }

  (:liner(liner), try try_length(@recess_length))
}

fn GuardAnswers.piece_and_run(self) -> (Piece, Length)? {
  guard = Guard {
    corner: try @corner,
    left: try try_length(@left_cover),
    right: try try_length(@right_cover),
  }

  (:guard(guard), try try_length(@corner_height))
}
