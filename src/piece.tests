import ./shape { Shape }

const far_away = Movement { turn: :unturned, down: 100, right: 0 }

fn spread_over(drawing: Str, movement: Movement) -> Text {
  shape = Shape.parse(drawing)
  var piece = Piece(shape.anchor())
  piece.spread(shape.squares, movement)
  (Shape.of(piece.squares.keys()) else panic("a piece has a square")).drawing()
}

test "a piece spreads through edges, and not through corners" {
  expect spread_over("#.#.\n###.\n...#", far_away) == "#.#\n###\n"
}

test "a piece stops where it would overlap its twin" {
  expect spread_over("######", Movement { turn: :unturned, down: 0, right: 2 }) == "##\n"
  expect spread_over("######", Movement { turn: :unturned, down: 0, right: -2 }) == "##\n"

  // The middle square would be its own twin.
  expect spread_over("#####", Movement { turn: :left_to_right, down: 0, right: 4 }) == "##\n"
}

test "only a new square that touches the piece is attached" {
  var piece = Piece(Square { row: 0, column: 0 })
  expect not piece.attach(Square { row: 0, column: 0 })
  expect not piece.attach(Square { row: 1, column: 1 })
  expect piece.attach(Square { row: 0, column: 1 })
  expect piece.attach(Square { row: 1, column: 1 })
  expect piece.size() == 3
}
