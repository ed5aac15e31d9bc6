// The words on a job sheet. They come from the sheet alone, and never from the answers, so nothing
// on an abandoned branch can get into them.
import ../rules/bending { Bend, Part }
import ../rules/fit
import ../rules/inches { Inches, in_decimal, on_tape }
import ../rules/job { Job, Setting }
import ../rules/job_sheet { JobSheet, Sections }
import ../rules/layout { Layout, SizedFlange }
import ../rules/pieces { Cap, Piece }
import ../rules/seals
import ../rules/shop { cap_slip, sealant_gap }
import ./letters { PlateFlange, letter, plate_rectangle }

pub fn title(piece: Piece) -> Str {
  match piece {
    :cap(_) => "Wall cap"
    :liner(_) => "Recess liner"
    :guard(_) => "Corner guard"
  }
}

// The blank lies with its fit face down, so a bend toward the object goes down.
pub fn fold(bend: Bend) -> Text {
  "{bend.angle.degrees}° {if bend.turn == :toward { "down" } else { "up" }}"
}

pub fn finish(setting: Setting) -> Text {
  match setting {
    :indoors => "Indoors"
    :outdoors(:bare) => "Outdoors, bare metal"
    :outdoors(:clear) => "Outdoors, clear coat"
    :outdoors(:powder(color)) => "Outdoors, {color.label.lower_ascii()} powder coat"
  }
}

pub fn joints_and_ends(sheet: JobSheet) -> Text {
  ends = match sheet.job.ends {
    :both_open => "Both ends are open."
    :one_closed => "One end is closed."
    :both_closed => "Both ends are closed."
  }

  if sheet.strap is none { return ends }
  "Leave a {on_tape(sheet.sections.gap)} gap between sections. {ends}"
}

pub fn sections_in_a_run(sections: Sections) -> Text {
  if sections.count == 1 { return "" }
  joined = if sections.gap == 0 { "butt" } else { "are strapped" }
  "{sections.count} {joined} together for each run"
}

pub fn section_lengths(sections: Sections) -> Text {
  if sections.last == sections.length { return on_tape(sections.length) }
  "{on_tape(sections.length)} (last {on_tape(sections.last)})"
}

// There's a line for each length.
pub fn pieces_to_cut(sheet: JobSheet) -> List<Text> {
  cuts = sheet.cuts()
  pieces = cuts[0].count.with_noun("piece", "pieces")
  [most, last] = cuts else return [pieces]
  ["{pieces} of {on_tape(most.length)}", "and {last.count} of {on_tape(last.length)}"]
}

// Where a strap goes, or a plate's tabs.
pub fn seat(piece: Piece) -> Text {
  place = if piece is :cap(_) { "over the cap" } else { "inside the liner" }
  "{place}, with {on_tape(sealant_gap)} for sealant"
}

// The dimension that makes the piece fit, which the shop has to get right above all.
pub fn hold(sheet: JobSheet) -> Text {
  claim result == line_to_hold(sheet.job.piece, 0)

  proof fit.a_piece_has_its_width(sheet.job.piece, sheet.job.stock)
  line = hold_in(sheet.piece, sheet.job.piece)

  // The prover takes one kind of piece at a time.
  prove if sheet.job.piece is :cap(_) { line == line_to_hold(sheet.job.piece, 0) }
  prove if sheet.job.piece is :liner(_) { line == line_to_hold(sheet.job.piece, 0) }
  line
}

// What the line has to say follows from the customer's object, and from how far each side of the
// part stands off the piece's fit face. So the piece's own line doesn't depend on the stock.
spec fn line_to_hold(piece: Piece, standoff: Inches) -> [u8] {
  match piece {
    :cap(cap) if cap.front_drip is none =>
      "Hold B at {cap.wall_width + 0.125 + standoff * 2} in INSIDE"
    :cap(cap) => "Hold C at {cap.wall_width + 0.125 + standoff * 2} in INSIDE"
    :liner(liner) if liner.lip is none =>
      "Hold B at {liner.opening - liner.clearance * 2 - standoff * 2} in OUTSIDE"
    :liner(liner) => "Hold C at {liner.opening - liner.clearance * 2 - standoff * 2} in OUTSIDE"
    :guard(guard) if guard.corner is :outside_square | :outside_wide =>
      "Hold A at {guard.left} in INSIDE and B at {guard.right} in INSIDE"
    :guard(guard) => "Hold A at {guard.left} in OUTSIDE and B at {guard.right} in OUTSIDE"
  }
}

pub fn hold_strap(sheet: JobSheet) -> Text {
  claim result == line_to_hold(sheet.job.piece, sheet.job.stock.thickness + 0.0625)

  strap = sheet.strap else panic("the job has no strap")
  proof seals.a_strap_has_its_width(sheet.job.piece, sheet.job.stock)
  hold_in(strap, sheet.job.piece)
}

pub fn hold_plate(sheet: JobSheet) -> Text {
  claim result == plate_line(sheet.job.piece, sheet.job.stock.thickness + 0.0625)

  plate = sheet.plate else panic("the job has no plate")
  proof seals.a_plate_has_its_size(sheet.job.piece, sheet.job.stock)
  face = face_to_hold(sheet.job.piece)
  width = face.size_of(PlateFlange.width.row_in(plate))
  height = face.size_of(PlateFlange.height.row_in(plate))
  "Hold {plate_rectangle()} at {in_decimal(width)} by {in_decimal(height)} {face.label}"
}

spec fn plate_line(piece: Piece, standoff: Inches) -> [u8] {
  match piece {
    :cap(cap) => {
      width = cap.wall_width + 0.125 + standoff * 2
      "Hold B by E at {width} in by {cap.cover + standoff} in INSIDE"
    }
    :liner(liner) => {
      width = liner.opening - liner.clearance * 2 - standoff * 2
      height = liner.depth - (if liner.lip is none { 0 } else { liner.clearance }) - standoff
      "Hold B by E at {width} in by {height} in OUTSIDE"
    }
    :guard(_) => ""
  }
}

table Face | label: Str {
  inside   | "INSIDE"
  outside  | "OUTSIDE"
}

// The face that's toward the customer's object, on the piece and on its strap and plate alike.
fn face_to_hold(piece: Piece) -> Face {
  match piece {
    :cap(_) => :inside
    :liner(_) => :outside
    :guard(guard) => if guard.corner.turn == :toward { :inside } else { :outside }
  }
}

fn Face.size_of(self, row: SizedFlange) -> Inches {
  if self == :inside { row.inside } else { row.outside }
}

// The line for a piece or for its strap, which has the same flanges.
fn hold_in(layout: Layout, piece: Piece) -> Text {
  face = face_to_hold(piece)
  match piece {
    :cap(_) => "Hold {held(layout, :top, face)}"
    :liner(_) => "Hold {held(layout, :floor, face)}"
    :guard(_) => "Hold {held(layout, :left_wing, face)} and {held(layout, :right_wing, face)}"
  }
}

fn held(layout: Layout, part: Part, face: Face) -> Text {
  index = layout.flanges.find_where(row => row.flange.part == part)
    else panic("the piece has no such part")
  "{letter(index)} at {in_decimal(face.size_of(layout.flanges[index]))} {face.label}"
}

// What the customer measured and chose, for them to check before they sign.
pub fn as_measured(job: Job) -> Text {
  run = on_tape(job.run)
  match job.piece {
    :cap(cap) => {
      "Fits a wall {on_tape(cap.wall_width)} wide and {run} long, "
        + "with {on_tape(cap_slip)} to spare on each side. "
        + "Covers {on_tape(cap.cover)} of each face{drips(cap)}."
    }
    :liner(liner) => {
      "Fits a recess {on_tape(liner.opening)} wide, {on_tape(liner.depth)} deep and {run} long, "
        + "with {on_tape(liner.clearance)} of clearance at each side and end. "
        + (liner.lip.map(lip => "Lips cover {on_tape(lip)} past each edge.") else "Ends flush.")
    }
    :guard(guard) => {
      kind = if guard.corner.turn == :toward { "outside" } else { "inside" }
      "Fits a {180 - guard.corner.angle.degrees}° {kind} corner, {run} high. "
        + "Covers {on_tape(guard.left)} on the left and {on_tape(guard.right)} on the right."
    }
  }
}

fn drips(cap: Cap) -> Str {
  if cap.front_drip is none { return "" }
  if cap.back_drip is none { ", with a drip edge in front" } else { ", with drip edges" }
}
