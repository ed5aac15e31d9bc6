import ../rules/pieces { Cap, Guard, Liner, Piece }
import ./point { path_through }

fn laid_out(piece: Piece, stock: Stock = :aluminum_040) -> Profile {
  Profile(piece.flanges(), stock, Point(300.0, 200.0), Point(300.0, 200.0))
}

fn fit_face(piece: Piece) -> Text {
  faces = laid_out(piece).faces
  path_through([faces[0].from] + faces.map(face => face.to))
}

const plain_cap = Cap { wall_width: 5.875, cover: 2, front_drip: none, back_drip: none }

test "a cap opens downward, a liner upward, and an outside corner points at the customer" {
  expect fit_face(:cap(plain_cap)) == "M150.0,250.0 L150.0,150.0 L450.0,150.0 L450.0,250.0"
  expect fit_face(:liner(Liner { opening: 6.5, depth: 2, clearance: 0.25, lip: none }))
    == "M150.0,150.0 L150.0,250.0 L450.0,250.0 L450.0,150.0"
  expect fit_face(:guard(Guard { corner: :outside_square, left: 1, right: 2 }))
    == "M150.0,200.0 L250.0,300.0 L450.0,100.0"
}

test "a drip edge slopes down and away from the wall" {
  drip = laid_out(:cap(Cap { ..plain_cap, front_drip: 1 })).faces[0]
  expect drip.from.x < drip.to.x and drip.from.y > drip.to.y
}

test "a cap's metal is drawn outside its fit face" {
  expect laid_out(:cap(plain_cap)).outline()
    == "M150.0,250.0 L150.0,153.0 Q150.0,150.0 153.0,150.0 L447.0,150.0 Q450.0,150.0 450.0,153.0"
      + " L450.0,250.0 L460.0,250.0 L460.0,153.0 Q460.0,140.0 447.0,140.0"
      + " L153.0,140.0 Q140.0,140.0 140.0,153.0 L140.0,250.0 Z"
}

test "the stock never moves the fit face" (piece: Piece, stock: Stock) {
  expect laid_out(piece, stock).faces == laid_out(piece).faces
}

test "a piece of any shape stays in the room that it's given" (piece: Piece) {
  (low, high) = extent(laid_out(piece).faces)
  expect high.x - low.x <= 301.0 and high.y - low.y <= 201.0
}
