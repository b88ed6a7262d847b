// Why turning a shape is a movement of it.
part of shape

proof fn turn_then_slide(
  shape: Shape,
  turn: Turn,
  squares: [Square],
  turned: Shape,
  up: Int,
  left: Int,
) {
  require Movement { turn, down: 0, right: 0 }.carries_onto(shape.squares.keys(), squares)
  require are_slid(squares, turned.squares.keys(), up, left)
  claim any movement: Movement {
    movement.turn == turn and movement.carries_onto(shape.squares.keys(), turned.squares.keys())
  }

  prove every square in squares {
    square.row > Int.min_value() and square.column > Int.min_value()
  }

  prove any square in squares { square.row == up }
  prove any square in squares { square.column == left }
  prove Movement { turn, down: -up, right: -left }.carries_onto(
    shape.squares.keys(),
    turned.squares.keys(),
  )
}
