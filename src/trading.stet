// Finds the cuts for a movement that is its own reverse, such as a half turn.
//
// Such a movement pairs the squares off and forces nothing: either square of a pair may go in piece
// A. Trying both for each pair can take exponential time, even if the shape has only two cuts. So
// this finds one cut, and then gets from each cut to others by trading a square for its twin.
//
// That reaches every cut. List a missing cut's piece A so that each square touches an earlier one,
// and take the known cut that has the longest beginning of that list. It has the twin of the next
// square, and trading that gives a cut with a longer beginning.
import ./cut { Cut, divides, is_solution, solution_avoids_twin }
import ./cut_set { CutSet, have_same_squares, includes }
import ./grid { Square }
import ./movement { Movement }
import ./piece { Piece, avoids_twin, is_connected, is_stuck_at, spreading_fills }
import ./shape { Shape }

part proofs/trading

// Returns all of the movement's cuts, or else some that number more than `limit`.
pub fn cuts_by_trading(shape: Shape, movement: Movement, limit: Int) -> CutSet {
  proved require movement.undoes_itself()
  claim every cut in result.cuts { cut.solves(shape) }
  claim every piece: List<Square> {
    if is_solution(shape, piece, movement) {
      result.cuts.size > limit or includes(result.cuts, piece)
    }
  }

  var found = CutSet(), done = 0
  found.add(complete(shape, Piece(shape.anchor()), movement) else return found)
  while done < found.size() {
    invariant every i in 0..done {
      every given in found.cuts[i].squares() { has_traded(shape, found.cuts, found.cuts[i], given) }
    }

    known = found.cuts[done]
    spec before = found.cuts
    for given in known.piece.squares {
      invariant every cut in found.cuts { cut.solves(shape) and cut.movement == movement }
      invariant every square in known.piece.squares {
        _rest.has(square) or has_traded(shape, found.cuts, known, square)
      }

      if found.size() > limit { return found }
      spec earlier = found.cuts
      if trade(shape, known, given) is some(cut) {
        spec added = cut
        found.add(cut)
        proof included_cut_holds(found.cuts, added)
      }

      proof trades_are_kept(shape, earlier, found.cuts)
    }

    // Adding cuts undoes none of the earlier trades.
    proof trades_are_kept(shape, before, found.cuts)
    done += 1
  }

  prove every piece: List<Square> {
    if is_solution(shape, piece, movement) { includes(found.cuts, piece) }
  } by {
    trading_reaches(shape, movement, found.cuts, piece)
  }

  found
}

// Gives up one of piece A's squares, with any that hang from it, takes its twin and grows back.
// Returns none if the twin doesn't touch what's left.
fn trade(shape: Shape, cut: Cut, given: Square) -> Cut? {
  proved require cut.movement.undoes_itself(), cut.solves(shape), cut.piece.squares.has(given)
  claim if result is some(traded) { traded.solves(shape) and traded.movement == cut.movement }
  claim every beginning: List<Square> {
    if is_one_trade_away(shape, cut, given, beginning) {
      result is some(traded) and holds(traded, beginning)
    }
  }

  taken = cut.movement.apply(given)
  if given == shape.anchor() or not cut.piece.borders(taken) { return none }

  kept = cut.piece.squares.filter(square => square != given)
  var piece = Piece(shape.anchor())
  proof solution_avoids_twin(shape, cut.squares(), cut.movement)
  piece.spread(kept, cut.movement)

  // Without these two steps, the rest of the proof only just finishes.
  prove kept.has(shape.anchor())
  prove every square in piece.squares { kept.has(square) and cut.piece.squares.has(square) }
  prove every beginning: List<Square> {
    if is_one_trade_away(shape, cut, given, beginning) {
      every i in 0..beginning.size - 1 { piece.squares.has(beginning[i]) }
    }
  } by {
    beginning_is_kept(shape, cut, given, kept, piece.squares.keys(), beginning)
  }

  prove not piece.squares.has(taken)
  proof trade_fits(shape, cut, piece.squares.keys(), given, taken)
  if not piece.attach(taken) { return none }
  complete(shape, piece, cut.movement)
}

// Grows a piece until it has one square of each pair. That works if the movement has any solution.
fn complete(shape: Shape, take piece: Piece, movement: Movement) -> Cut? {
  proved require movement.undoes_itself(), piece.squares.keys()[0] == shape.anchor()
  claim if result is some(cut) {
    cut.solves(shape) and cut.movement == movement and holds(cut, (old piece).squares.keys())
  }

  claim every other: List<Square> {
    if is_solution(shape, other, movement) and fits(shape, (old piece).squares.keys(), movement) {
      result is not none
    }
  }

  spec start = piece.squares.keys()
  piece.spread(shape.squares, movement)
  prove every other: List<Square> {
    if is_solution(shape, other, movement) and fits(shape, start, movement) {
      divides(shape, piece.squares.keys(), movement)
    }
  } by {
    stuck_piece_divides(shape, piece.squares.keys(), other, movement)
  }

  Cut.of(shape, piece, movement)
}
