// The parts that close a cap or a liner: a strap for each joint, and a plate for each closed end.
// To them the piece is the object, so their fit face is the hidden one, which is sealed to it.
import ./bending { Bend, Flange }
import ./inches { Inches }
import ./pieces { Piece, channel }
import ./shop { Stock, sealant_gap, tab_length }

// How far a strap's or a plate's fit face is from the piece's.
fn standoff(stock: Stock) -> Inches { stock.thickness + sealant_gap }

pub fn strap_for(piece: Piece, stock: Stock) -> List<Flange> {
  claim bending.is_strip(result) and result.size == piece.flanges().size
  claim every i, under in piece.flanges() { result[i] == strap_flange(under, stock) }

  piece.flanges().map(flange => strap_flange(flange, stock))
}

fn strap_flange(under: Flange, stock: Stock) -> Flange {
  if under.part == :drip { return under }
  Flange { ..under, fit: under.fit + gain(under.start, stock) + gain(under.end, stock) }
}

// A strap has farther to go round the outside of a bend, and less far round the inside.
fn gain(end: Bend?, stock: Stock) -> Inches {
  bend = end else return 0
  growth = bend.growth_over(standoff(stock))
  if bend.turn == :toward { growth } else { -growth }
}

// A plate is bent both ways, so its rectangle is a flange of two strips. Each of those is the same
// part as the flange of the piece that it gets its size from.
pub data Plate { width: Flange, height: Flange }

// A guard has no channel to close.
pub fn plate_for(piece: Piece, stock: Stock) -> Plate? {
  (across, down) = try channel(piece.flanges())
  shift = gain(across.start, stock)
  Plate {
    width: Flange { ..across, name: "Width", fit: across.fit + shift * 2 },
    height: Flange { part: down.part, name: "Height", fit: down.fit + shift, start: across.start },
  }
}

// From the edge of one side's tab to the edge of the other's.
pub fn Plate.across(self, stock: Stock) -> List<Flange> {
  (first, last) = if @width.part == :top {
    ("Front tab", "Back tab")
  } else {
    ("Left tab", "Right tab")
  }

  [
    Flange { part: :tab, name: first, fit: tab_fit(@width.start, stock), end: @width.start },
    @width,
    Flange { part: :tab, name: last, fit: tab_fit(@width.end, stock), start: @width.end },
  ]
}

// From the edge of the third tab to the plate's fourth edge, which has none.
pub fn Plate.down(self, stock: Stock) -> List<Flange> {
  name = if @width.part == :top { "Top tab" } else { "Floor tab" }
  [Flange { part: :tab, name, fit: tab_fit(@height.start, stock), end: @height.start }, @height]
}

fn tab_fit(bend: Bend?, stock: Stock) -> Inches {
  if bend?.turn == :toward { tab_length - stock.thickness } else { tab_length }
}
