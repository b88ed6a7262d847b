// Why sorting or turning a shape's squares keeps the shape.
part of shape

proof fn sorting_keeps_frame(
  squares: [Square],
  moved: [Square],
  in_order: Set<Square>,
  up: Int,
  left: Int,
  height: Int,
  width: Int,
) {
  require are_slid(squares, moved, up, left), fits_frame(moved, height, width)
  require every square: Square { in_order.has(square) == moved.has(square) }
  claim in_order.size > 0 and fits_frame(in_order.keys(), height, width)
  claim are_slid(squares, in_order.keys(), up, left)

  prove every square in moved { in_order.keys().has(square) }
}

proof fn turn_then_slide(
  shape: Shape,
  turn: Turn,
  squares: [Square],
  turned: Shape,
  up: Int,
  left: Int,
) {
  require Movement { turn, down: 0, right: 0 }.carries_onto(shape.squares.keys(), squares)
  require are_slid(squares, turned.squares.keys(), up, left)
  claim any movement: Movement {
    movement.turn == turn and movement.carries_onto(shape.squares.keys(), turned.squares.keys())
  }

  prove Movement { turn, down: -up, right: -left }.carries_onto(
    shape.squares.keys(),
    turned.squares.keys(),
  )
}
