// Whether the first `size` squares of a row of four make a cut, when they slide to the right.
fn cuts_a_row(size: Int, right: Int) -> Bool {
  var piece = Piece(Square { row: 0, column: 0 })
  for column in 1..size { expect piece.attach(Square { row: 0, column }) }
  Cut.of(Shape.parse("####"), piece, Movement { turn: :unturned, down: 0, right }) is not none
}

test "pieces that use every square once are accepted" { expect cuts_a_row(2, 2) }

test "pieces that leave a square out are refused" { expect not cuts_a_row(1, 1) }

test "pieces that overlap are refused" { expect not cuts_a_row(3, 1) }

test "pieces that leave the shape are refused" {
  expect not cuts_a_row(3, 3)
  expect not cuts_a_row(5, 5)
}
