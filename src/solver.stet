// Solves a shape by trying every movement that could carry one piece onto the other.
import ./cut { Cut }
import ./cut_set { CutSet, are_different }
import ./forced { forced_squares }
import ./movement { Movement, Turn }
import ./piece { Piece }
import ./shape { Shape }
import ./trading { cuts_by_trading }

// The most solutions to list. A plain square board has astronomically many.
pub type Limit = Int where it >= 1

// `is_complete` says that every movement was checked. Otherwise the search stopped, because it had
// found more cuts than it was asked for.
pub type Solutions { pub readonly cuts: List<Cut>, pub readonly is_complete: Bool }

// Returns the solution, if there's known to be exactly one.
pub fn Solutions.unique(self) -> Cut? {
  if @is_complete and @cuts.size == 1 { @cuts[0] } else { none }
}

pub fn solve(shape: Shape, limit: Limit) -> Solutions {
  claim every cut in result.cuts { cut.solves(shape) }
  claim are_different(result.cuts)

  // The anchor is in piece A, so the movement takes it to some square of the shape. That square and
  // the turn settle the shift.
  var found = CutSet()
  for turn in Turn.all {
    for target in shape.squares {
      found.add_all(cuts_by(shape, Movement.between(shape.anchor(), target, turn), limit))
      if found.size() > limit {
        return Solutions { cuts: found.cuts.first_items(limit), is_complete: false }
      }
    }
  }

  Solutions { cuts: found.cuts, is_complete: true }
}

// Returns all of the cuts that one movement gives, or else some that number more than `limit`.
fn cuts_by(shape: Shape, movement: Movement, limit: Limit) -> CutSet {
  claim every cut in result.cuts { cut.solves(shape) }

  var found = CutSet()
  forced = forced_squares(shape, movement) else return found
  if movement.is_own_reverse() { return cuts_by_trading(shape, movement, limit) }

  // The only other movement that makes loops is a quarter turn, and there's no need to guess at
  // those. Each piece would have two opposite squares of the four, and the paths that join them
  // would have to cross. So piece A is just the forced squares.
  var piece = Piece(shape.anchor())
  piece.spread(forced, movement)
  if Cut.of(shape, piece, movement) is some(cut) { found.add(cut) }
  found
}
