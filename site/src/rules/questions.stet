// What the form asks, and the choices that it offers.
import ./inches { Length }

pub table Purpose | label: Str       | blurb: Str {
  cap             | "Cap a wall"     | "Sits on top and keeps the weather out"
  liner           | "Line a recess"  | "Drops into a trough, a niche or a slot"
  guard           | "Guard a corner" | "Takes the knocks, so the wall doesn't"
}

// Everything that's read off a tape. A *fact* is the size of the customer's object, which nobody
// can change, and the others are how much of it they'd like covered. The picture uses the sample
// until there's a real answer.
pub table Measure | purpose: Purpose | label: Str                | is_fact: Bool | sample: Str {
  wall_width      | :cap             | "Wall width"              | true          | "8"
  wall_length     | :cap             | "Wall length"             | true          | "96"
  cover           | :cap             | "Cover down each face"    | false         | "3"
  opening         | :liner           | "Opening width"           | true          | "10"
  depth           | :liner           | "Recess depth"            | true          | "4"
  recess_length   | :liner           | "Recess length"           | true          | "36"
  lip             | :liner           | "Cover past each edge"    | false         | "1"
  corner_height   | :guard           | "Corner height"           | true          | "48"
  left_cover      | :guard           | "Cover on the left wall"  | false         | "2"
  right_cover     | :guard           | "Cover on the right wall" | false         | "2"
}

pub table Drips | label: Str {
  both          | "Both sides"
  front         | "Front only"
  neither       | "No drip edges"
}

pub table DripSize | length: Length {
  tiny             | 0.375
  usual            | 0.5
  large            | 0.75
  bold             | 1
}

pub table Clearance | label: Str | gap: Length {
  snug              | "Snug"     | 0.0625
  easy              | "Easy"     | 0.125
  roomy             | "Roomy"    | 0.25
}

pub table Rim | label: Str  | blurb: Str {
  flush       | "Flush"     | "Stands on the floor"
  lips        | "With lips" | "Hangs, and hides the gap"
}

pub table Place | label: Str | blurb: Str {
  indoors       | "Indoors"  | "Dry, and out of the sun"
  outdoors      | "Outdoors" | "Rain, sun, frost and all"
}

pub table Coating | label: Str       | blurb: Str {
  bare            | "Let it weather" | "Bare metal, which dulls with time"
  clear           | "Clear coat"     | "Keeps the shine"
  powder          | "Powder coat"    | "Tough, baked-on color"
}
