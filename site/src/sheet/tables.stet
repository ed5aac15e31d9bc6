// The sheet's tables. Their rows follow the metal from edge to edge, so they can't be sorted.
import fields
import extra/data_table { Column }
import ../rules/layout { Layout }
import ./wording { letter }

data FlangeRow { flange: Text, inside: Text, outside: Text }
FlangeRow is fields.Fields

data BendRow { bend: Text, angle: Text, radius: Text, deduction: Text, mark: Text }
BendRow is fields.Fields

pub view FlangeTable(layout: Layout) {
  live columns = [
    words("flange", "Flange"), figures("inside", "Inside"), figures("outside", "Outside"),
  ]
  live table = data_table.table(flange_rows(layout), row => row.flange, @columns)

  <data_table.Table class="flanges" table={@table} label="Flanges" cards={false}/>
}

pub view BendTable(layout: Layout) {
  live columns = [
    words("bend", "Bend"),
    words("angle", "From flat"),
    figures("radius", "Radius"),
    figures("deduction", "Deduct"),
    figures("mark", "Mark at"),
  ]
  live table = data_table.table(bend_rows(layout), row => row.bend, @columns)

  <data_table.Table class="bends" table={@table} label="Bends" cards={false}/>
}

fn words(field: Str, label: Str) -> Column { data_table.column(field, label, sortable: false) }

fn figures(field: Str, label: Str) -> Column { Column { ..words(field, label), numeric: true } }

fn flange_rows(layout: Layout) -> List<FlangeRow> {
  List.filled_by(layout.flanges.size, i => {
    row = layout.flanges[i]
    FlangeRow {
      flange: "{letter(i)} · {row.flange.name}",
      inside: "{row.inside}",
      outside: "{row.outside}",
    }
  })
}

fn bend_rows(layout: Layout) -> List<BendRow> {
  List.filled_by(layout.bends.size, i => {
    line = layout.bends[i]
    BendRow {
      bend: "{letter(i)}–{letter(i + 1)}",
      angle: wording.fold(line.bend),
      radius: "{layout.stock.radius}",
      deduction: "{line.deduction}",
      mark: "{line.mark}",
    }
  })
}
