// A solution, and the one check that every solution has to pass.
import ./grid { Square }
import ./movement { Movement }
import ./piece { Piece, avoids_twin, is_connected }
import ./shape { Shape }

// A piece and its twin lie inside the shape, and each square of the shape is in just one of them.
pub spec fn divides(shape: Shape, piece: [Square], movement: Movement) -> Bool {
  (every square in piece {
    shape.squares.has(square) and any twin in shape.squares { movement.carries(square, twin) }
  })
    and (every square in shape.squares {
      piece.has(square) != any source in piece { movement.carries(source, square) }
    })
}

// What it means for `piece` to be piece A of a solution. It's listed from the anchor, which one of
// the two pieces has to hold.
pub spec fn is_solution(shape: Shape, piece: [Square], movement: Movement) -> Bool {
  piece.size > 0
    and piece[0] == shape.squares.keys()[0]
    and is_connected(piece)
    and divides(shape, piece, movement)
}

// The movement carries piece A onto piece B, which is the rest of the shape.
pub type Cut { pub readonly piece: Piece, pub readonly movement: Movement }

pub spec fn Cut.squares(self) -> [Square] { @piece.squares.keys() }

pub spec fn Cut.solves(self, shape: Shape) -> Bool { is_solution(shape, @squares(), @movement) }

// Returns none unless the piece and its twin divide the shape.
pub fn Cut.of(shape: Shape, take piece: Piece, movement: Movement) -> Cut? {
  claim (result is not none) == divides(shape, (old piece).squares.keys(), movement)
  claim if result is some(cut) { identical(cut.piece, old piece) and cut.movement == movement }

  for square in piece.squares {
    if not shape.has(square) or not shape.has(movement.apply(square)) { return none }
  }

  for square in shape.squares {
    if piece.has(square) == piece.has(movement.undo(square)) { return none }
  }

  Cut { piece, movement }
}

pub proof fn solution_avoids_twin(shape: Shape, piece: [Square], movement: Movement) {
  require is_solution(shape, piece, movement)
  claim avoids_twin(piece, movement)
}

// Piece B needs no check of its own: it's connected, and it's exactly what piece A leaves.
pub proof fn twin_is_the_connected_rest(
  shape: Shape,
  piece: [Square],
  twin: [Square],
  movement: Movement,
) {
  require is_connected(piece), divides(shape, piece, movement)
  require twin.size == piece.size, every i, square in piece { movement.carries(square, twin[i]) }
  claim is_connected(twin)
  claim every square: Square {
    twin.has(square) == (shape.squares.has(square) and not piece.has(square))
  }
}
