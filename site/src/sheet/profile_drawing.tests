import ../rules/pieces { Cap, Liner, Piece }

// Both pieces have a fit face that runs from 150 to 450, and are drawn 10 thick.
fn middle_dimension(piece: Piece) -> Text {
  profile = Profile(piece.flanges(), :aluminum_040, Point(300.0, 200.0), Point(300.0, 200.0))
  outside_dimension(profile, profile.faces[1])
}

test "a cap's dimension line takes in the thickness of both legs" {
  cap = Cap { wall_width: 5.875, cover: 2, front_drip: none, back_drip: none }
  expect middle_dimension(:cap(cap)).starts_with("M140.0,124.0 L460.0,124.0")
}

test "a liner's dimension line runs along its fit face" {
  liner = Liner { opening: 6.5, depth: 2, clearance: 0.25, lip: none }
  expect middle_dimension(:liner(liner)).starts_with("M150.0,266.0 L450.0,266.0")
}
