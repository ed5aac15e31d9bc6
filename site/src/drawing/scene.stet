// Arranges the customer's picture: their object, the metal on it, and the measurements of each.
import ../rules/answers { Answers }
import ../rules/bending { Part }
import ../rules/inches { on_tape, to_float }
import ../rules/job { Job }
import ../rules/pieces { Liner }
import ../rules/questions { Measure }
import ./point { Point }
import ./profile { Profile }

pub const width = 600.0
pub const height = 460.0

// A tape is something that the customer measures. The others are sizes of the metal.
pub type CalloutKind = tape | inside | outside

// A dimension between two points, which is drawn `offset` away from them. Its label is on its
// middle, unless that would hide it.
pub data Callout {
  kind: CalloutKind,
  text: Text,
  from: Point,
  to: Point,
  offset: Point,
  label_shift: Point = Point(0.0, 0.0),
}

// `light` is a spot in the open, for the sun or a lamp.
pub data Scene {
  profile: Profile,
  object: List<Point>,
  smile: Point,
  light: Point,
  callouts: List<Callout>,
}

// The job as it can be drawn now, with a sample in place of whatever hasn't been measured or
// picked.
pub fn sketch(answers: Answers) -> Job? {
  var filled = copy answers
  for measure in Measure.all {
    if answers.length(measure) is none { filled.give(:measure(measure, measure.sample)) }
  }

  if answers.guard.corner is none { filled.give(:corner(:outside_square)) }
  filled.job()
}

pub fn Scene.new(job: Job, answers: Answers) -> Scene {
  match job.piece {
    :cap(_) => capped_wall(job, answers)
    :liner(liner) => lined_recess(job, liner, answers)
    :guard(_) => guarded_corner(job, answers)
  }
}

const right = Point(1.0, 0.0)
const down = Point(0.0, 1.0)
const top_left = Point(54.0, 52.0)

fn capped_wall(job: Job, answers: Answers) -> Scene {
  profile = Profile(job.piece.flanges(), job.stock, Point(300.0, 230.0), Point(310.0, 190.0))
  (top, leg) = (profile.face(:top), profile.face(:leg))
  (front, back) = (top.from.moved(right, 4.0), top.to.moved(right, -4.0))
  cover = tape(answers, :cover, "Cover", leg.from, leg.to, right.times(72.0))
  tapes = [
    tape(answers, :wall_width, "Wall", front, back, down.times(38.0)),
    Callout { ..cover, label_shift: Point(14.0, leg.from.y - leg.middle().y - 16.0) },
  ]

  above = -profile.thickness
  Scene {
    profile,
    object: [Point(front.x, height + 9.0), front, back, Point(back.x, height + 9.0)],
    smile: Point(top.middle().x, top.from.y + 125.0),
    light: top_left,
    callouts: widths(answers, :wall_width, profile, :top, above - 28.0, above - 66.0) + tapes,
  }
}

fn lined_recess(job: Job, liner: Liner, answers: Answers) -> Scene {
  profile = Profile(job.piece.flanges(), job.stock, Point(300.0, 215.0), Point(300.0, 170.0))
  (floor, side) = (profile.face(:floor), profile.face(:side))
  gap = 2.0 + to_float(liner.clearance) * 48.0
  bottom = floor.to.y + (if liner.lip is none { 0.0 } else { gap })
  (left_rim, right_rim) = (Point(floor.from.x - gap, side.to.y), side.to.moved(right, gap))
  (left_foot, right_foot) = (Point(left_rim.x, bottom), Point(right_rim.x, bottom))

  var callouts = widths(answers, :opening, profile, :floor, -profile.thickness - 24.0, 42.0)
  callouts.push(tape(answers, :opening, "Opening", left_rim, right_rim, down.times(-82.0)))
  callouts.push(tape(answers, :depth, "Depth", left_rim, left_foot, right.times(-80.0)))
  if liner.lip is not none {
    lip = tape(answers, :lip, "Cover", right_rim, profile.face(:lip).to, down.times(16.0))
    callouts.push(Callout { ..lip, label_shift: Point(48.0, 25.0) })
  }

  Scene {
    profile,
    object: [
      Point(-9.0, height + 9.0), Point(-9.0, left_rim.y),
      left_rim, left_foot, right_foot, right_rim,
      Point(width + 9.0, right_rim.y), Point(width + 9.0, height + 9.0),
    ],
    smile: Point(300.0, floor.to.y + 110.0),
    light: top_left,
    callouts,
  }
}

fn guarded_corner(job: Job, answers: Answers) -> Scene {
  profile = Profile(job.piece.flanges(), job.stock, Point(300.0, 245.0), Point(300.0, 170.0))
  (left_wing, right_wing) = (profile.face(:left_wing), profile.face(:right_wing))
  corner = left_wing.to

  // Inside a corner the two tapes would cross, so there they go behind the walls.
  is_inside = left_wing.flange.end?.turn == :away
  reach = if is_inside { -54.0 } else { 82.0 }

  // The walls run on well past the edges of the picture.
  (left_end, right_end) =
    (corner.moved(left_wing.along, -900.0), corner.moved(right_wing.along, 900.0))
  Scene {
    profile,
    object: [Point(left_end.x, -900.0), left_end, corner, right_end, Point(right_end.x, -900.0)],
    smile: corner.moved(down, -100.0),
    light: Point(if is_inside { corner.x - 16.0 } else { 50.0 }, 412.0),
    callouts: [
      tape(answers, :left_cover, "Left", left_wing.from, corner, left_wing.out.times(reach)),
      tape(answers, :right_cover, "Right", corner, right_wing.to, right_wing.out.times(reach)),
    ],
  }
}

fn tape(
  answers: Answers,
  measure: Measure,
  name: Str,
  from: Point,
  to: Point,
  offset: Point,
) -> Callout {
  reading = answers.length(measure).map(length => on_tape(length)) else "?"
  Callout { kind: :tape, text: "{name} {reading}", from, to, offset }
}

// The metal's two widths, each drawn the given distance below its fit face. They're left out while
// they would come from a sample.
fn widths(
  answers: Answers,
  measure: Measure,
  profile: Profile,
  part: Part,
  inside_drop: F64,
  outside_drop: F64,
) -> List<Callout> {
  face = profile.face(part)
  (inside, outside) = (face.flange.inside(answers.stock), face.flange.outside(answers.stock))
  if answers.length(measure) is none or inside <= 0 { return [] }

  near = (face.from, face.to)
  far = profile.far_corners(face)
  (inner, outer) = if part == :top { (near, far) } else { (far, near) }
  [
    level_callout(:inside, "Inside {on_tape(inside)}", inner, face.from.y + inside_drop),
    level_callout(:outside, "Outside {on_tape(outside)}", outer, face.from.y + outside_drop),
  ]
}

fn level_callout(kind: CalloutKind, text: Str, ends: (Point, Point), y: F64) -> Callout {
  Callout { kind, text, from: ends.0, to: ends.1, offset: down.times(y - ends.0.y) }
}
