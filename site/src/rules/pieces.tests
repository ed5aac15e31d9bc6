fn sizes(piece: Piece) -> List<Text> {
  piece.flanges().map(it => "{it.name} {it.inside(:aluminum_125)} {it.outside(:aluminum_125)}")
}

test "a cap with one drip edge" {
  // At a 45° bend, an eighth of an inch of metal adds 0.125 × tan 22.5°, which is 0.0518.
  expect sizes(:cap(Cap { wall_width: 8, cover: 3, front_drip: 1, back_drip: none })) == [
    "Front drip 0.9482 1.0000",
    "Front leg 2.9482 3.1250",
    "Top 8.1250 8.3750",
    "Back leg 3.0000 3.1250",
  ]
}

test "a liner that hangs from its lips" {
  expect sizes(:liner(Liner { opening: 10, depth: 4, clearance: 0.25, lip: 1 })) == [
    "Left lip 1.2500 1.3750",
    "Left side 3.6250 3.8750",
    "Floor 9.2500 9.5000",
    "Right side 3.6250 3.8750",
    "Right lip 1.2500 1.3750",
  ]
}

test "a guard round a corner, and one inside a wide corner" {
  expect sizes(:guard(Guard { corner: :outside_square, left: 2, right: 3 }))
    == ["Left wing 2.0000 2.1250", "Right wing 3.0000 3.1250"]
  expect sizes(:guard(Guard { corner: :inside_wide, left: 2, right: 3 }))
    == ["Left wing 1.9482 2.0000", "Right wing 2.9482 3.0000"]
}
