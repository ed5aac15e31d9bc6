// Lengths, as people type them and read them. They're exact decimals, so a sheet's figures add up.

pub type Inches = Decimal(4)

// A length that a customer can give. The shop takes on nothing over 100 feet.
pub type Length = Inches where 0.0625 <= it <= longest_length

pub const longest_length: Inches = 1200

pub const inch: Inches = 1

// The finest mark on a tape measure.
pub const sixteenth: Inches = 0.0625

// Whether a length is a whole number of sixteenths. Its units are ten-thousandths of an inch.
pub spec fn is_on_a_mark(length: Inches) -> Bool { length.units % 625 == 0 }

pub fn up_to_tape(length: Inches) -> Inches { sixteenth * length.units.ceil_div(sixteenth.units) }

pub fn down_to_tape(length: Inches) -> Inches {
  sixteenth * length.units.floor_div(sixteenth.units)
}

pub type LengthError = blank | unreadable | too_small | too_large

// Reads a length such as `7 5/8`, `7.625"`, `8 ft 6 in` or `194 mm`. A bare number is in inches.
pub fn read_length(typed: Str) -> Length {
  text = respell(typed)
  if typed.is_blank() { fail LengthError.blank }
  number = read_with_unit(text.trim()) else fail LengthError.unreadable
  exact = Inches.from_float(number, :half_up) else fail LengthError.too_large
  if exact < sixteenth { fail LengthError.too_small }
  Length.of(exact) else fail LengthError.too_large
}

// Turns each name for inches or feet into its mark. A tablet's keyboard types curly quotes.
fn respell(typed: Str) -> Text {
  var text = typed.lower_ascii()
  for name in ["inches", "inch", "in.", "in", "”", "“", "\u{2033}"] {
    text = text.replace(name, "\"")
  }

  for name in ["feet", "foot", "ft.", "ft", "’", "‘", "′"] { text = text.replace(name, "'") }
  text
}

fn read_with_unit(text: Str) -> F64? {
  if text.strip_suffix("mm") is some(number) { return (try read_decimal(number)) / 25.4 }
  if text.strip_suffix("cm") is some(number) { return (try read_decimal(number)) / 2.54 }
  (feet, some(after_feet)) = text.cut('\'') else return read_inches(text)

  // Builders write 8'-6", where the dash isn't a minus.
  rest = after_feet.trim()
  number = (rest.strip_prefix("-") else rest).trim()

  // A point straight after the feet may be a period, so 8'.6 could be either of two lengths.
  if number.starts_with(".") { return none }
  inches = if rest.is_empty() { 0.0 } else { try read_inches(number) }
  (try read_mixed_number(feet)) * 12.0 + inches
}

fn read_inches(text: Str) -> F64? { read_mixed_number(text.strip_suffix("\"") else text) }

fn read_mixed_number(text: Str) -> F64? {
  if not text.has('/') { return read_decimal(text) }
  (whole, some(fraction)) =
    text.trim().cut(if text.has('-') { '-' } else { ' ' }) else return read_fraction(text)

  F64(try whole.trim().parse_digits(10)) + (try read_fraction(fraction))
}

// "75/8" is refused, since it's far likelier to be 7 5/8 with its space missed than 9 3/8.
fn read_fraction(text: Str) -> F64? {
  (above, some(below)) = text.trim().cut('/') else return none
  numerator = try above.parse_digits(10)
  denominator = try below.parse_digits(10)
  if numerator >= denominator { return none }
  F64(numerator) / F64(denominator)
}

fn read_decimal(text: Str) -> F64? {
  digits = text.trim()
  if not digits.bytes.all(byte => byte is '0'..='9' | '.') { return none }
  digits.to_float()
}

// A length as it's read off a tape, such as 7 5/8 in. One that falls between the marks is given as
// a decimal, and is never rounded to the nearest.
pub fn on_tape(length: Inches) -> Text {
  thirty_seconds = (length * 32).to_int(:half_up)
  if length < 0 or Inches.from_ratio(thirty_seconds, 32, :half_up) != length {
    return "{to_float(length)} in"
  }

  whole = thirty_seconds / 32
  var numerator = thirty_seconds % 32, denominator = 32
  if numerator == 0 { return "{whole} in" }
  while numerator % 2 == 0 {
    numerator /= 2
    denominator /= 2
  }

  if whole == 0 { "{numerator}/{denominator} in" } else { "{whole} {numerator}/{denominator} in" }
}

// A length as the shop reads it, such as 7.6250 in.
pub fn in_decimal(length: Inches) -> Text { "{length} in" }

pub fn to_float(length: Inches) -> F64 { F64(length.units) / 10_000.0 }
