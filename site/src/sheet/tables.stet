// The sheet's tables. Their rows follow the metal from edge to edge, so they can't be sorted.
import fields
import extra/data_table { Column }
import ../rules/inches { in_decimal, on_tape }
import ../rules/job_sheet { JobSheet, PlateLayout }
import ../rules/layout { BendLine, Layout, SizedFlange }
import ../rules/shop { Stock, strap_length }
import ./letters { PlateFlange, letter }
import ./wording

data PartRow { part: Text, count: Text, blank: Text }
PartRow is fields.Fields

data FlangeRow { flange: Text, inside: Text, outside: Text }
FlangeRow is fields.Fields

pub data BendRow { bend: Text, angle: Text, radius: Text, deduction: Text, mark: Text }
BendRow is fields.Fields

pub view PartTable(sheet: JobSheet) {
  live columns = [words("part", "Part"), figures("count", "Make"), figures("blank", "Blank")]
  live table = data_table.table(part_rows(sheet), row => row.part, @columns)

  <data_table.Table class="parts" table={@table} label="Parts" cards={false}/>
}

pub view FlangeTable(flanges: [SizedFlange]) {
  live columns = [
    words("flange", "Flange"), figures("inside", "Inside"), figures("outside", "Outside"),
  ]
  live table = data_table.table(flange_rows(flanges), row => row.flange, @columns)

  <data_table.Table class="flanges" table={@table} label="Flanges" cards={false}/>
}

pub view BendTable(rows: List<BendRow>) {
  live columns = [
    words("bend", "Bend"),
    words("angle", "From flat"),
    figures("radius", "Radius"),
    figures("deduction", "Deduct"),
    figures("mark", "Mark at"),
  ]
  live table = data_table.table(rows, row => row.bend, @columns)

  <data_table.Table class="bends" table={@table} label="Bends" cards={false}/>
}

fn words(field: Str, label: Str) -> Column { data_table.column(field, label, sortable: false) }

fn figures(field: Str, label: Str) -> Column { Column { ..words(field, label), numeric: true } }

fn part_rows(sheet: JobSheet) -> List<PartRow> {
  names = if sheet.job.piece is :cap(_) {
    ["Cap section", "Last cap section"]
  } else {
    ["Liner section", "Last liner section"]
  }

  var rows = List<PartRow>()
  for i, cut in sheet.cuts() {
    rows.push(part_row(names[i], cut.count, sheet.piece, on_tape(cut.length)))
  }

  if sheet.strap is some(strap) {
    rows.push(part_row("Joint strap", sheet.strap_count(), strap, in_decimal(strap_length)))
  }

  if sheet.plate is some(plate) {
    height = in_decimal(plate.down.blank_length)
    rows.push(part_row("End plate", sheet.plate_count(), plate.across, height))
  }

  rows
}

fn part_row(part: Str, count: Int, across: Layout, length: Str) -> PartRow {
  PartRow { part, count: "{count}", blank: "{in_decimal(across.blank_length)} by {length}" }
}

fn flange_rows(flanges: [SizedFlange]) -> List<FlangeRow> {
  List.filled_by(flanges.size, i => {
    row = flanges[i]
    FlangeRow {
      flange: "{letter(i)} · {row.flange.name}",
      inside: "{row.inside}",
      outside: "{row.outside}",
    }
  })
}

pub fn bend_rows(layout: Layout) -> List<BendRow> {
  List.filled_by(layout.bends.size, i => bend_after(i, layout.bends[i], layout.stock))
}

// A bend is named by the flange before it and the one after.
pub fn tab_rows(plate: PlateLayout) -> List<BendRow> {
  [PlateFlange.first_tab, :width, :third_tab].map(
    before => bend_after(Int(before), plate.tab_bend(), plate.down.stock)
  )
}

fn bend_after(index: Int, line: BendLine, stock: Stock) -> BendRow {
  BendRow {
    bend: "{letter(index)}–{letter(index + 1)}",
    angle: wording.fold(line.bend),
    radius: "{stock.radius}",
    deduction: "{line.deduction}",
    mark: "{line.mark}",
  }
}
