// Why following the chains loses no solution.
part of forced

// Whether a square is in piece A of every solution that has this movement.
spec fn is_forced(shape: Shape, movement: Movement, square: Square) -> Bool {
  opaque
  every piece: List<Square> {
    if is_solution(shape, piece, movement) { piece.has(square) }
  }
}

spec fn starts_chain(shape: Shape, movement: Movement, square: Square) -> Bool {
  every other in shape.squares { not movement.carries(other, square) }
}

// Whether a square comes two steps after a forced one in its chain.
spec fn follows(shape: Shape, movement: Movement, forced: Set<Square>, square: Square) -> Bool {
  any earlier in forced {
    any twin in shape.squares {
      movement.carries(earlier, twin) and movement.carries(twin, square)
    }
  }
}

proof fn chain_start_is_forced(shape: Shape, movement: Movement, start: Square) {
  require shape.squares.has(start), starts_chain(shape, movement, start)
  claim is_forced(shape, movement, start)
}

proof fn forced_square_needs_twin(shape: Shape, movement: Movement, square: Square, twin: Square) {
  require is_forced(shape, movement, square), movement.carries(square, twin)
  claim every piece: List<Square> {
    if is_solution(shape, piece, movement) { shape.squares.has(twin) }
  }
}

proof fn next_but_one_is_forced(
  shape: Shape,
  movement: Movement,
  square: Square,
  twin: Square,
  next: Square,
) {
  require is_forced(shape, movement, square), shape.squares.has(twin)
  require movement.carries(square, twin), movement.carries(twin, next)
  claim if shape.squares.has(next) { is_forced(shape, movement, next) }
}

// A number that grows with every two steps, unless the movement is a quarter turn or its own
// reverse.
spec fn progress(movement: Movement, square: Square) -> Int {
  (drift, place) = match movement.turn {
    :unturned if movement.down == 0 => (movement.right, square.column)
    :top_to_bottom => (movement.right, square.column)
    :falling_diagonal => (movement.down + movement.right, square.row)
    :rising_diagonal => (movement.down - movement.right, square.row)
    else => (movement.down, square.row)
  }

  (1 << 63) + if drift > 0 { place } else { -place }
}

proof fn chains_cover_piece(
  shape: Shape,
  movement: Movement,
  forced: Set<Square>,
  piece: [Square],
) {
  require is_solution(shape, piece, movement), not movement.undoes_itself()
  require every square in shape.squares {
    if starts_chain(shape, movement, square) or follows(shape, movement, forced, square) {
      forced.has(square)
    }
  }

  claim every square in piece { forced.has(square) } by {
    walk_back(shape, movement, forced, piece, square)
  }
}

// Walking back from a square of piece A comes to the start of a chain.
proof fn walk_back(
  shape: Shape,
  movement: Movement,
  forced: Set<Square>,
  piece: [Square],
  square: Square,
) {
  require is_solution(shape, piece, movement), not movement.undoes_itself(), piece.has(square)
  require every other in shape.squares {
    if starts_chain(shape, movement, other) or follows(shape, movement, forced, other) {
      forced.has(other)
    }
  }

  claim forced.has(square)
  decreases progress(movement, square)

  // Without these two steps, the search takes several seconds.
  prove avoids_twin(piece, movement)
  prove starts_chain(shape, movement, square) or any earlier in piece {
    any twin in shape.squares {
      movement.carries(earlier, twin) and movement.carries(twin, square)
    }
  }

  if shape.squares.keys().first_where(other => movement.carries(other, square)) is some(twin) {
    if piece.find_where(other => movement.carries(other, twin)) is some(earlier) {
      if movement.turn is :clockwise | :counterclockwise {
        opposite_squares_would_cross(piece, movement, earlier, twin, piece.find(square) else 0)
      } else {
        walk_back(shape, movement, forced, piece, piece[earlier])

        // The square is two steps after one that's now known to be forced.
        prove follows(shape, movement, forced, square)
      }
    }
  }
}
