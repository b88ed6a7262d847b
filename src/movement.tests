import ./shape { Shape }

fn turned(drawing: Str, turn: Turn) -> Text { Shape.parse(drawing).turned(turn).drawing() }

test "each turn does what its name says" {
  flag = "###\n#..\n"
  expect turned(flag, :unturned) == flag
  expect turned(flag, :clockwise) == "##\n.#\n.#\n"
  expect turned(flag, :counterclockwise) == "#.\n#.\n##\n"
  expect turned(flag, :half_turn) == "..#\n###\n"
  expect turned(flag, :left_to_right) == "###\n..#\n"
  expect turned(flag, :top_to_bottom) == "#..\n###\n"
  expect turned(flag, :falling_diagonal) == "##\n#.\n#.\n"
  expect turned(flag, :rising_diagonal) == ".#\n.#\n##\n"
}

test "a movement goes between its two squares" (turn: Turn, start: (i8, i8), end: (i8, i8)) {
  from = Square { row: start.0, column: start.1 }
  to = Square { row: end.0, column: end.1 }
  movement = Movement.between(from, to, turn)
  expect movement.apply(from) == to and movement.undo(to) == from
}

test "the reverse undoes a movement" (turn: Turn, down: i8, right: i8, row: i8, column: i8) {
  movement = Movement { turn, down, right }
  square = Square { row, column }
  expect movement.reverse().apply(movement.apply(square)) == square
}

expect Movement { turn: :half_turn, down: 3, right: 4 }.is_own_reverse()
expect Movement { turn: :left_to_right, down: 0, right: 4 }.is_own_reverse()
expect not Movement { turn: :left_to_right, down: 1, right: 4 }.is_own_reverse()
expect not Movement { turn: :clockwise, down: 0, right: 0 }.is_own_reverse()
