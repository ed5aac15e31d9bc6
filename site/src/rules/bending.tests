import ./inches { to_float }

const wrapping = Bend { angle: :square, turn: :toward }
const nesting = Bend { angle: :square, turn: :away }

test "a square bend in eighth-inch aluminum, worked by hand" {
  // π/2 × (0.19 + 0.40 × 0.125) is 0.37699, and twice the setback is 0.63.
  expect wrapping.allowance(:aluminum_125) == 0.377
  expect wrapping.deduction(:aluminum_125) == 0.253
}

test "every bend agrees with the handbook's formulas" {
  stock = each(Stock.all)
  bend = Bend { angle: each(Angle.all), turn: :toward }
  radians = F64(bend.angle.degrees).to_radians()
  (radius, thickness) = (to_float(stock.radius), to_float(stock.thickness))
  k_factor = F64(stock.metal.k_factor.units) / 100.0

  expect to_float(bend.allowance(stock)).is_near(radians * (radius + k_factor * thickness), 0.00005)
  expect to_float(bend.setback(stock))
    .is_near((radians / 2.0).tan() * (radius + thickness), 0.00005)
}

test "the thickness goes on the side away from the object" {
  around = Flange { part: :top, name: "Top", fit: 4, start: wrapping, end: wrapping }
  within = Flange { ..around, start: nesting, end: nesting }
  stepped = Flange { ..around, end: nesting }

  expect around.inside(:aluminum_125) == 4 and around.outside(:aluminum_125) == 4.25
  expect within.inside(:aluminum_125) == 3.75 and within.outside(:aluminum_125) == 4
  expect stepped.inside(:aluminum_125) == 3.875 and stepped.outside(:aluminum_125) == 4.125
}

test "an angle's blank is its outside dimensions less one deduction" {
  left = Flange { part: :left_wing, name: "Left", fit: 2, end: wrapping }
  right = Flange { part: :right_wing, name: "Right", fit: 3, start: wrapping }

  // That's 2.125 + 3.125 - 0.253.
  expect blank_length([left, right], :aluminum_125) == 4.997
}
