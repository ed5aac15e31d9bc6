test "a width can be typed as it's read off a tape" {
  typed =
    each("7 5/8", "7-5/8", " 7  5/8 ", "7.625", "7 5/8\"", "7 5/8”", "7 5/8 Inches", "7.625in")
  expect read_length(typed) == 7.625
}

test "a long run can be typed in feet" {
  typed = each("8 ft 6", "8' 6\"", "8'-6\"", "8’6”", "8.5 feet", "8 1/2 ft", "8 foot 6 in", "102")
  expect read_length(typed) == 102
}

test "the period in ft. isn't a decimal point" {
  expect read_length(each("8ft.6in", "8 ft.6", "8 ft. 6 in.")) == 102
}

test "small and metric lengths are read" {
  expect read_length("5/8") == 0.625
  expect read_length(".5") == 0.5
  expect read_length("254 mm") == 10
  expect read_length("19.4cm") == 7.6378
}

test "text that could be misread is refused" {
  typed = each(
    "75/8",
    "11/2",
    "7 5",
    "7,5",
    "-7",
    "-5/8",
    "7 5/",
    "1/0",
    "1e2",
    "nan",
    "in",
    "ft",
    "2 m",
    "7.5 1/2",
    "8'.6",
    "8 ft .6",
    "7in.5",
  )
  expect read_length(typed) fails :unreadable
}

test "a length has to be there, and within the shop's range" {
  expect read_length("  ") fails :blank
  expect read_length("0") fails :too_small
  expect read_length("1/16") == 0.0625
  expect read_length("100 ft") == 1200
  expect read_length("100 ft 1/16") fails :too_large
  expect read_length("9".repeat(30)) fails :too_large
}

test "a length is shown as a fraction only when that's what it is" {
  expect on_tape(7.625) == "7 5/8 in"
  expect on_tape(0.0625) == "1/16 in"
  expect on_tape(12) == "12 in"
  expect on_tape(read_length("3 1/32")) == "3 1/32 in"
  expect on_tape(7.63) == "7.63 in"
  expect in_decimal(7.625) == "7.6250 in"
}

// The advice is proved of numbers, and the customer types back what they were shown.
test "every mark on the tape, up to a sheet's width, reads back as it's shown" {
  for marks in 1..=48 * 16 {
    expect read_length(on_tape(sixteenth * marks)) == sixteenth * marks
  }
}

type Feet = Int where 1 <= it <= 98
type UnderAFoot = Int where 0 <= it <= 11
type Sixteenths = Int where 1 <= it <= 15

test "feet, inches and a fraction all count" (feet: Feet, whole: UnderAFoot, marks: Sixteenths) {
  typed =
    "{feet}{each(" ft ", "'", "'-", " feet ")}{whole}{each(" ", "-")}{marks}/16{each("", " in")}"
  expect read_length(typed) == sixteenth * ((feet * 12 + whole) * 16 + marks)
}

test "no punctuation after the feet turns a length into another" (feet: Feet, whole: UnderAFoot) {
  marks = ["", " ", ".", ",", "-", "/", ":", "+"]
  unit = each("ft", " FT", " feet", " foot", "'", "’")
  for first in marks {
    for second in marks {
      for ending in ["", "in", " in.", "\""] {
        typed = "{feet}{unit}{first}{second}{whole}{ending}"
        length = read_length(typed) catch :unreadable { continue }
        expect length == Inches(feet * 12 + whole)
      }
    }
  }
}

test "every length reads back as it's shown" (length: Length) {
  expect read_length(on_tape(length)) == length
  expect read_length(in_decimal(length)) == length
}
