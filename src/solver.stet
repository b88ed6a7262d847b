// Solves a shape by trying every movement that could carry one piece onto the other.
import ./cut { Cut, divides, is_solution }
import ./cut_set { CutSet, are_different, have_same_squares, includes }
import ./forced { forced_squares }
import ./grid { Square }
import ./movement { Movement, Turn }
import ./piece { Piece, is_stuck_at, spreading_fills }
import ./shape { Shape }
import ./trading { cuts_by_trading }

// The most solutions to list. A plain square board has astronomically many.
pub type Limit = Int where it >= 1

// `is_complete` says that every movement was checked. Otherwise the search stopped, because it had
// found more cuts than it was asked for.
pub type Solutions { pub readonly cuts: List<Cut>, pub readonly is_complete: Bool }

// Returns the solution, if there's known to be exactly one.
pub fn Solutions.unique(self) -> Cut? {
  if @is_complete and @cuts.size == 1 { @cuts[0] } else { none }
}

// Whether the cuts include every solution that has this movement.
pub spec fn cover(cuts: [Cut], shape: Shape, movement: Movement) -> Bool {
  every piece: List<Square> {
    if is_solution(shape, piece, movement) { includes(cuts, piece) }
  }
}

pub spec fn is_solvable(shape: Shape) -> Bool {
  any movement: Movement {
    any piece: List<Square> { is_solution(shape, piece, movement) }
  }
}

pub spec fn is_only_solution(shape: Shape, cut: Cut) -> Bool {
  cut.solves(shape) and every movement: Movement {
    every piece: List<Square> {
      if is_solution(shape, piece, movement) { have_same_squares(cut.squares(), piece) }
    }
  }
}

pub fn solve(shape: Shape, limit: Limit) -> Solutions {
  claim every cut in result.cuts { cut.solves(shape) }
  claim are_different(result.cuts)

  // A complete list misses nothing, whatever the movement.
  claim if result.is_complete {
    every movement: Movement { cover(result.cuts, shape, movement) }
  }

  // The search only stops early if there really are more solutions than the limit.
  claim if not result.is_complete {
    result.cuts.size == limit and any more: Cut {
      more.solves(shape) and not includes(result.cuts, more.squares())
    }
  }

  // No puzzle is called unique if it has a second solution.
  claim if result.unique() is some(cut) { is_only_solution(shape, cut) }

  // The anchor is in piece A, so the movement takes it to some square of the shape. That square and
  // the turn settle the shift.
  var found = CutSet()
  for turns_done, turn in Turn.all {
    invariant every cut in found.cuts { cut.solves(shape) }
    invariant every movement: Movement {
      if Turn.all[..turns_done].has(movement.turn) { cover(found.cuts, shape, movement) }
    }

    for target in shape.squares {
      invariant every movement: Movement {
        every tried in shape.squares {
          if movement.turn == turn
              and not _rest.has(tried)
              and movement.carries(shape.squares.keys()[0], tried) {
            cover(found.cuts, shape, movement)
          }
        }
      }

      found.add_all(cuts_by(shape, Movement.between(shape.anchor(), target, turn), limit))
      if found.size() > limit {
        prove found.cuts[limit].solves(shape)
          and not includes(found.cuts[..limit], found.cuts[limit].squares())
        return Solutions { cuts: found.cuts.first_items(limit), is_complete: false }
      }
    }
  }

  Solutions { cuts: found.cuts, is_complete: true }
}

pub fn has_solution(shape: Shape) -> Bool {
  claim result == is_solvable(shape)

  not solve(shape, 1).cuts.is_empty()
}

// Returns all of the cuts that one movement gives, or else some that number more than `limit`.
fn cuts_by(shape: Shape, movement: Movement, limit: Limit) -> CutSet {
  claim every cut in result.cuts { cut.solves(shape) }
  claim result.cuts.size > limit or cover(result.cuts, shape, movement)

  var found = CutSet()
  forced = forced_squares(shape, movement) else return found
  if movement.is_own_reverse() { return cuts_by_trading(shape, movement, limit) }

  // The only other movement that makes loops is a quarter turn, and there's no need to guess at
  // those. Each piece would have two opposite squares of the four, and the paths that join them
  // would have to cross, as crossing.stet proves. So piece A is just the forced squares.
  var piece = Piece(shape.anchor())
  piece.spread(forced, movement)
  prove every other: List<Square> {
    if is_solution(shape, other, movement) {
      have_same_squares(piece.squares.keys(), other)
        and divides(shape, piece.squares.keys(), movement)
    }
  } by {
    spread_finds_solution(shape, movement, forced, piece.squares.keys(), other)
  }

  if Cut.of(shape, piece, movement) is some(cut) { found.add(cut) }
  found
}

proof fn spread_finds_solution(
  shape: Shape,
  movement: Movement,
  forced: Set<Square>,
  piece: [Square],
  solution: [Square],
) {
  require is_solution(shape, solution, movement), have_same_squares(forced.keys(), solution)
  require piece.has(solution[0]), every own in piece { own == solution[0] or forced.has(own) }
  require every own in piece { is_stuck_at(piece, own, forced, movement) }
  claim have_same_squares(piece, solution) and divides(shape, piece, movement)

  spreading_fills(piece, solution, forced, movement)
  prove have_same_squares(piece, solution)
}
