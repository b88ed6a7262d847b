// Grows a shape from two hidden twins.
import graph
import random { Rng }
import ./cut_set { have_same_squares }
import ./grid { Square }
import ./movement { Movement, Turn }
import ./piece { Piece, avoids_twin, is_connected }
import ./shape { Shape }

part proofs/grower

// A half turn is left out, because it always makes a symmetric shape.
const turns: List<Turn> = Turn.all.filter(turn => turn != :half_turn)

// Stickiness is how many times likelier a square is to be chosen for each filled square that it or
// its twin touches. Low values give ragged shapes, and high ones give compact shapes with more
// false leads. Each try draws its own, so that there are puzzles of every grade.
const least_stickiness = 1.3
const most_stickiness = 2.5

// The squares can be listed so that each touches an earlier one.
pub spec fn is_in_one_part(shape: Shape) -> Bool {
  opaque
  any order: List<Square> {
    is_connected(order) and have_same_squares(order, shape.squares.keys())
  }
}

// Every gap in the shape's frame is joined to the outside, through the edges of other gaps.
pub spec fn has_no_holes(shape: Shape) -> Bool {
  opaque
  any gaps: List<Square> {
    gaps.size > 0 and gaps[0].row < 0 and is_connected(gaps) and every square: Square {
      if 0 <= square.row < shape.height and 0 <= square.column < shape.width {
        gaps.has(square) != shape.squares.has(square)
      }
    }
  }
}

// Returns a shape of this many squares that can be cut into twins. Returns none if this try got
// stuck, or if the shape isn't one solid part.
pub fn grow_shape(edit rng: Rng, size: Int) -> Shape? {
  require size >= 2 and size % 2 == 0
  claim if result is some(shape) { shape.squares.size == size }
  claim if result is some(shape) { is_in_one_part(shape) and has_no_holes(shape) }

  // The twins start about as far apart as they'll be wide, so that they're likely to meet.
  reach = (size / 2).isqrt()
  movement = Movement {
    turn: turns[rng.below(turns.size)],
    down: rng.between(-reach, reach),
    right: rng.between(-reach, reach),
  }

  piece = try grow_piece(edit rng, movement, size / 2)
  shape = try Shape.of(piece.squares.keys() + piece.squares.map(square => movement.apply(square)))
  if is_solid(shape) { shape } else { none }
}

fn grow_piece(edit rng: Rng, movement: Movement, size: Int) -> Piece? {
  require size >= 1
  claim if result is some(piece) {
    piece.squares.size == size and avoids_twin(piece.squares.keys(), movement)
  }

  start = Square { row: 0, column: 0 }
  if movement.apply(start) == start { return none }

  stickiness = least_stickiness + rng.float() * (most_stickiness - least_stickiness)
  var piece = Piece(start), frontier = Set.of(start.neighbors())
  while piece.size() < size {
    invariant piece.squares.size <= size and avoids_twin(piece.squares.keys(), movement)

    frontier.retain(square => not piece.has(square) and piece.has_room_for(square, movement))
    weights = frontier.map(square => stickiness.powi(contacts(piece, movement, square)))
    chosen = frontier.key_at(try rng.weighted(weights))
    if not piece.attach(chosen) { panic("a square of the frontier touches the piece") }
    frontier.extend(chosen.neighbors())
  }

  piece
}

// Counts the filled squares that a new square and its twin would touch.
fn contacts(piece: Piece, movement: Movement, square: Square) -> Int {
  [square, movement.apply(square)].sum(added => {
    added.neighbors().count(near => piece.has(near) or piece.has(movement.undo(near)))
  })
}

// Whether a shape is in one part and has no holes, not even one that's open at a corner.
fn is_solid(shape: Shape) -> Bool {
  claim if result { is_in_one_part(shape) and has_no_holes(shape) }

  inside =
    graph.reachable([shape.anchor()], square => square.neighbors().filter(near => shape.has(near)))

  // The outside is followed around a margin of one square.
  area = (shape.height + 2) * (shape.width + 2)
  outside = graph.reachable([Square { row: -1, column: -1 }], square => {
    square.neighbors().filter(near => {
      -1 <= near.row <= shape.height and -1 <= near.column <= shape.width and not shape.has(near)
    })
  })

  prove every square in inside { shape.squares.has(square) }
  prove every square in inside {
    0 <= square.row < shape.height and 0 <= square.column < shape.width
  }

  prove every square in outside { is_near(shape, square) and not shape.squares.has(square) }
  prove is_connected(inside.keys())
  prove is_connected(outside.keys())
  prove outside.keys()[0].row < 0
  proof counting_leaves_nothing_out(shape, inside.keys(), outside.keys())
  inside.size + outside.size == area
}
