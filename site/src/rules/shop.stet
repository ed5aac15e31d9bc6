// What the shop stocks and what its machines can do. The figures are invented, and a real shop
// would put its own here.
import ./inches { Inches }

// The K-factor says how far through the thickness lies the layer that a bend doesn't stretch.
pub table Metal | label: Str         | blurb: Str           | k_factor: Ratio | usual: Stock {
  galvanized    | "Galvanized steel" | "Tough and thrifty"  | 0.42            | :galvanized_24
  aluminum      | "Aluminum"         | "Light, never rusts" | 0.40            | :aluminum_040
  stainless     | "Stainless steel"  | "Takes a beating"    | 0.45            | :stainless_20
  copper        | "Copper"           | "Ages beautifully"   | 0.38            | :copper_20
}

pub type Ratio = Decimal(2)

// Each metal's sheets go from thin to thick. `radius` is the inside radius of a bend, and
// `least_flange` is the shortest flange that the brake can grip, measured on the outside.
pub table Stock | metal: Metal | gauge: Str | thickness: Inches | radius: Inches
    | least_flange: Inches {
  galvanized_26 | :galvanized | "26 gauge"   | 0.0217 | 0.03 | 0.375
  galvanized_24 | :galvanized | "24 gauge"   | 0.0276 | 0.03 | 0.375
  galvanized_20 | :galvanized | "20 gauge"   | 0.0396 | 0.06 | 0.5
  galvanized_16 | :galvanized | "16 gauge"   | 0.0635 | 0.09 | 0.75
  aluminum_032  | :aluminum   | ".032 sheet" | 0.032  | 0.06 | 0.375
  aluminum_040  | :aluminum   | ".040 sheet" | 0.04   | 0.06 | 0.5
  aluminum_063  | :aluminum   | ".063 sheet" | 0.063  | 0.09 | 0.625
  aluminum_125  | :aluminum   | ".125 sheet" | 0.125  | 0.19 | 1
  stainless_24  | :stainless  | "24 gauge"   | 0.025  | 0.06 | 0.375
  stainless_20  | :stainless  | "20 gauge"   | 0.0375 | 0.06 | 0.5
  stainless_16  | :stainless  | "16 gauge"   | 0.0625 | 0.09 | 0.75
  stainless_14  | :stainless  | "14 gauge"   | 0.0781 | 0.12 | 1
  copper_16     | :copper     | "16 ounce"   | 0.0216 | 0.03 | 0.375
  copper_20     | :copper     | "20 ounce"   | 0.027  | 0.03 | 0.375
  copper_32     | :copper     | "32 ounce"   | 0.0431 | 0.06 | 0.5
  copper_48     | :copper     | "48 ounce"   | 0.0646 | 0.09 | 0.625
}

pub fn Metal.stocks(self) -> List<Stock> { Stock.all.filter(stock => stock.metal == self) }

pub fn Stock.label(self) -> Text { "{@gauge} {@metal.label.lower_ascii()}" }

// The shortest and the longest piece that the brake takes.
pub const least_length: Inches = 2
pub const brake_length: Inches = 120

// The widest blank that can be cut from a sheet.
pub const sheet_width: Inches = 48

// The tools reach into a channel that's up to this many times as deep as it's wide.
pub const depth_per_width = 2

// A bend of up to this radius sits close enough to a sharp edge that nobody is warned.
pub const sharp_enough_radius: Inches = 0.0625

// The gap left on each side of a wall, so that its cap slips on.
pub const cap_slip: Inches = 0.0625

// The gap between strapped sections, for the metal to move, and the strap that covers it.
pub const joint_gap: Inches = 0.25
pub const strap_length: Inches = 6

// The room for sealant between a piece and its strap or end plate.
pub const sealant_gap: Inches = 0.0625

// An end plate's tabs, and the least that its rectangle can be each way. Both are outside sizes.
pub const tab_length: Inches = 1
pub const least_plate: Inches = 2
