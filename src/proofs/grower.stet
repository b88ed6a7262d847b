// Why counting the squares inside and outside a shape shows that it's solid.
part of grower

// Whether a square is in the shape's frame, or in the margin around it.
spec fn is_near(shape: Shape, square: Square) -> Bool {
  -1 <= square.row <= shape.height and -1 <= square.column <= shape.width
}

// Numbers those squares in reading order.
spec fn number(shape: Shape, square: Square) -> Int {
  opaque
  (square.row + 1) * (shape.width + 2) + square.column + 1
}

// A list of different squares that is as long as the frame and its margin has all of them.
proof fn full_list_has(shape: Shape, squares: [Square], wanted: Square) {
  require squares.all_distinct(square => square), every square in squares { is_near(shape, square) }
  require squares.size == (shape.height + 2) * (shape.width + 2), is_near(shape, wanted)
  claim squares.has(wanted)

  prove every one in squares + [wanted] {
    every other in squares {
      if one != other { number(shape, one) != number(shape, other) }
    }
  }

  pigeonhole_in_range(squares, square => number(shape, square), 0, squares.size)
}

proof fn counting_leaves_nothing_out(shape: Shape, inside: List<Square>, outside: List<Square>) {
  require inside.all_distinct(square => square), outside.all_distinct(square => square)
  require is_connected(inside), is_connected(outside), outside.size > 0, outside[0].row < 0
  require every square in inside { shape.squares.has(square) }
  require every square in outside { is_near(shape, square) and not shape.squares.has(square) }
  claim if inside.size + outside.size == (shape.height + 2) * (shape.width + 2) {
    is_in_one_part(shape) and has_no_holes(shape)
  }

  if inside.size + outside.size == (shape.height + 2) * (shape.width + 2) {
    // No square is counted twice.
    prove (inside + outside).all_distinct(square => square)

    // The shape has no square that the count couldn't reach.
    prove every square in shape.squares { is_near(shape, square) }
    prove every square: Square {
      if is_near(shape, square) { (inside + outside).has(square) }
    } by {
      full_list_has(shape, inside + outside, square)
    }

    prove have_same_squares(inside, shape.squares.keys())
    prove is_in_one_part(shape)
  }
}
