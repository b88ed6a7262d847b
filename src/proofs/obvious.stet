// Why comparing a shape with its turned copies finds every symmetry, about any center or line.
part of obvious

proof fn symmetry_shows_when_turned(shape: Shape, turn: Turn, turned: Shape) {
  require any movement: Movement {
    movement.turn == turn and movement.carries_onto(shape.squares.keys(), turned.squares.keys())
  }

  claim (turned.squares == shape.squares) == any movement: Movement {
    movement.turn == turn and movement.carries_onto(shape.squares.keys(), shape.squares.keys())
  }

  prove every one: Movement {
    every other: Movement {
      if one.turn == other.turn
          and one.carries_onto(shape.squares.keys(), turned.squares.keys())
          and other.carries_onto(shape.squares.keys(), shape.squares.keys()) {
        turned.squares == shape.squares
      }
    }
  } by {
    turn_settles_shift(shape, one, turned, other, shape)
  }

  prove if turned.squares == shape.squares {
    have_same_squares(turned.squares.keys(), shape.squares.keys())
  }

  prove every movement: Movement {
    if turned.squares == shape.squares
        and movement.carries_onto(shape.squares.keys(), turned.squares.keys()) {
      movement.carries_onto(shape.squares.keys(), shape.squares.keys())
    }
  }
}
