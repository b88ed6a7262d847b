// Returns the columns that are forced into piece A, in a shape of one row.
fn forced_columns(drawing: Str, movement: Movement) -> List<Int>? {
  forced_squares(Shape.parse(drawing), movement)
    .map(squares => squares.map(square => square.column).sorted())
}

fn slide(right: Int) -> Movement { Movement { turn: :unturned, down: 0, right } }

test "the squares of a chain alternate between the pieces" {
  expect forced_columns("######", slide(3)) == [0, 1, 2]
  expect forced_columns("######", slide(1)) == [0, 2, 4]
  expect forced_columns("######", slide(-1)) == [1, 3, 5]
  expect forced_columns("##.##", slide(1)) == [0, 3]
}

test "a chain of odd length is a contradiction" {
  expect forced_columns("######", slide(2)) is none
  expect forced_columns("######", slide(4)) is none
}

test "a loop forces nothing" {
  expect forced_columns("######", Movement { turn: :half_turn, down: 0, right: 5 }) == []
}
