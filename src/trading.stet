// Finds the cuts for a movement that is its own reverse, such as a half turn.
//
// Such a movement pairs the squares off and forces nothing: either square of a pair may go in piece
// A. Trying both for each pair can take exponential time, even if the shape has only two cuts. So
// this finds one cut, and then gets from each cut to others by trading a square for its twin.
//
// That reaches every cut. List a missing cut's piece A so that each square touches an earlier one,
// and take the known cut that has the longest beginning of that list. It has the twin of the next
// square, and trading that gives a cut with a longer beginning.
import ./cut { Cut }
import ./cut_set { CutSet }
import ./grid { Square }
import ./movement { Movement }
import ./piece { Piece }
import ./shape { Shape }

// Returns all of the movement's cuts, or else some that number more than `limit`.
pub fn cuts_by_trading(shape: Shape, movement: Movement, limit: Int) -> CutSet {
  claim every cut in result.cuts { cut.solves(shape) }

  var found = CutSet(), done = 0
  found.add(complete(shape, Piece(shape.anchor()), movement) else return found)
  while done < found.size() <= limit {
    known = found.cuts[done]
    for square in known.piece.squares {
      if found.size() > limit { break }
      if trade(shape, known, square) is some(cut) { found.add(cut) }
    }

    done += 1
  }

  found
}

// Gives up one of piece A's squares, with any that hang from it, takes its twin and grows back.
// Returns none if the twin doesn't touch what's left.
fn trade(shape: Shape, cut: Cut, given: Square) -> Cut? {
  claim if result is some(traded) { traded.solves(shape) }

  taken = cut.movement.apply(given)
  if given == shape.anchor() or not cut.piece.borders(taken) { return none }

  var piece = Piece(shape.anchor())
  piece.spread(cut.piece.squares.filter(square => square != given), cut.movement)
  if not piece.attach(taken) { return none }
  complete(shape, piece, cut.movement)
}

// Grows a piece until it has one square of each pair.
fn complete(shape: Shape, take piece: Piece, movement: Movement) -> Cut? {
  proved require piece.squares.keys()[0] == shape.anchor()
  claim if result is some(cut) { cut.solves(shape) }

  piece.spread(shape.squares, movement)
  Cut.of(shape, piece, movement)
}
