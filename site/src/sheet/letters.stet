// The letters by which the sheet's drawings, tables and Hold lines name the flanges.
import ../rules/job_sheet { PlateLayout }
import ../rules/layout { SizedFlange }

// Flanges are lettered from the blank's first edge.
pub fn letter(index: Int) -> Text { "ABCDE"[index..index + 1] }

// A plate's are lettered in this order: three across it, and then two down it.
pub type PlateFlange = first_tab | width | last_tab | third_tab | height

pub fn PlateFlange.letter(self) -> Text { letter(Int(self)) }

pub fn PlateFlange.row_in(self, plate: PlateLayout) -> SizedFlange {
  match self {
    :first_tab => plate.across.flanges[0]
    :width => plate.across.flanges[1]
    :last_tab => plate.across.flanges[2]
    :third_tab => plate.down.flanges[0]
    :height => plate.down.flanges[1]
  }
}

pub fn plate_rectangle() -> Text {
  "{PlateFlange.width.letter()} by {PlateFlange.height.letter()}"
}
