import ./inches { Length }
import ./pieces { Cap, Guard, Liner }

fn sheet_for(job: Job) -> JobSheet { JobSheet.of(job) else panic("the job has a snag") }

fn inside_guard(left: Length, right: Length = 2, run: Length = 48) -> Job {
  Job { piece: :guard(Guard { corner: :inside_square, left, right }), run, stock: :aluminum_125 }
}

test "a cap's blank and bend marks, worked by hand" {
  cap = Cap { wall_width: 8, cover: 3, front_drip: none, back_drip: none }
  sheet = sheet_for(Job { piece: :cap(cap), run: 96, stock: :aluminum_125 })

  // The outsides are 3.125, 8.375 and 3.125, and each bend takes off 0.253.
  expect sheet.piece.blank_length == 14.119
  expect sheet.piece.bends.map(line => line.mark) == [2.9985, 11.1205]
}

test "a flange at the limit is bent, and one a hair under it blocks the sheet" {
  expect JobSheet.of(inside_guard(1)) is not none
  expect JobSheet.of(inside_guard(0.9999)) is none
  expect inside_guard(0.9999).snags() == [:short_flange(:left_wing)]
}

test "a blank has to come out of one sheet" {
  expect sheet_for(inside_guard(24, right: 24.253)).piece.blank_length == 48
  expect inside_guard(24, right: 24.2531).snags() == [:wide_blank]
}

test "a clearance that's larger than its recess is a snag" {
  liner = Liner { opening: 0.25, depth: 0.125, clearance: 0.25, lip: 1 }
  expect Job { piece: :liner(liner), run: 0.25, stock: :copper_16 }.snags()
    == [:short_flange(:floor), :short_flange(:side), :short_run]
}

fn strapped_cap(run: Length) -> Job {
  cap = Cap { wall_width: 7.625, cover: 3, front_drip: 0.5, back_drip: 0.5 }
  Job { piece: :cap(cap), run, stock: :galvanized_24, ends: :both_closed, joints: :strapped }
}

fn butted_cap(run: Length) -> Job { Job { ..strapped_cap(run), joints: :butted } }

// One run's sections, from end to end.
fn lengths(job: Job) -> List<Inches> {
  sections = sheet_for(job).sections
  List.filled(sections.count - 1, sections.length) + [sections.last]
}

test "a run that's too long for the brake is made in sections" {
  expect sheet_for(inside_guard(2, run: 120)).sections
    == Sections { count: 1, length: 120, last: 120 }
  expect lengths(inside_guard(2, run: 120.0001)) == [60, 60.0001]
  expect sheet_for(Job { ..inside_guard(2, run: 300), quantity: 2 }).cuts()
    == [Cut { count: 6, length: 100 }]
}

test "sections are cut to the nearest inch, with a half going up, and the last takes the rest" {
  expect lengths(inside_guard(2, run: 120.9999)) == [60, 60.9999]
  expect lengths(inside_guard(2, run: 121)) == [61, 60]
  expect lengths(inside_guard(2, run: 1199.9999)) == List.filled(9, Inches(120)) + [119.9999]
  expect lengths(butted_cap(250)) == [83, 83, 84]
  expect lengths(strapped_cap(250)) == [83, 83, 83.5]
  expect lengths(strapped_cap(606)) == [101, 101, 101, 101, 101, 99.75]
}

test "sections are rounded up just where the last wouldn't fit the brake" {
  expect lengths(butted_cap(358)) == [119, 119, 120]
  expect lengths(butted_cap(358.0001)) == [120, 120, 118.0001]
  expect lengths(strapped_cap(358.5)) == [119, 119, 120]
  expect lengths(strapped_cap(358.75)) == [120, 120, 118.25]
  expect lengths(butted_cap(1164)) == List.filled(9, Inches(116)) + [120]
  expect lengths(butted_cap(1164.5)) == List.filled(9, Inches(117)) + [111.5]
}

test "strapped sections are the fewest that make up the run with their gaps" {
  expect sheet_for(strapped_cap(120)).sections == Sections { count: 1, length: 120, last: 120 }
  expect sheet_for(strapped_cap(120.0625)).sections
    == Sections { count: 2, length: 60, last: 59.8125, gap: 0.25 }
  expect sheet_for(strapped_cap(240.25)).sections
    == Sections { count: 2, length: 120, last: 120, gap: 0.25 }
  expect sheet_for(strapped_cap(240.3125)).sections
    == Sections { count: 3, length: 80, last: 79.8125, gap: 0.25 }
  expect sheet_for(butted_cap(240.25)).sections == Sections { count: 3, length: 80, last: 80.25 }
}

test "the largest order has a strap for each gap, and a plate for each end" {
  sheet = sheet_for(Job { ..strapped_cap(1200), quantity: 99 })
  expect sheet.cuts() == [Cut { count: 891, length: 120 }, Cut { count: 99, length: 117.75 }]
  expect (sheet.strap_count(), sheet.plate_count()) == (891, 198)
}

test "a liner has clearance at its ends" {
  liner = Liner { opening: 10, depth: 4, clearance: 0.25, lip: none }
  expect sheet_for(Job { piece: :liner(liner), run: 30, stock: :copper_16 }).sections.length == 29.5
}

test "each bend mark is where the outsides and deductions put it" (job: Job) {
  sheet = JobSheet.of(job) else return
  var corner: Inches = 0
  for i, line in sheet.piece.bends {
    corner += sheet.piece.flanges[i].outside
    expect (line.mark * 2 - (corner * 2 - line.deduction)).abs() <= 0.0001
    corner -= line.deduction
  }
}
