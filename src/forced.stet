// Follows the assignments that a movement forces.
//
// Repeating a movement links the shape's squares into chains and loops. Nothing in the shape lands
// on the first square of a chain, so that one is in piece A. The square that it lands on is then in
// piece B, the next is in A again, and so on.
import ./grid { Square }
import ./movement { Movement }
import ./shape { Shape }

// Returns the squares that have to be in piece A, or none if one of them has no twin in the shape.
// The squares of a loop aren't forced either way.
pub fn forced_squares(shape: Shape, movement: Movement) -> Set<Square>? {
  var forced = Set<Square>()
  for start in shape.squares {
    if shape.has(movement.undo(start)) { continue }
    var square = start
    while shape.has(square) {
      twin = movement.apply(square)
      if not shape.has(twin) { return none }
      forced.add(square)
      square = movement.apply(twin)
    }
  }

  forced
}
