// Why trading reaches every cut.
part of trading

spec fn holds(cut: Cut, squares: [Square]) -> Bool {
  every square in squares { cut.piece.squares.has(square) }
}

// Whether some squares are inside the shape, and don't overlap their twins.
spec fn fits(shape: Shape, squares: [Square], movement: Movement) -> Bool {
  avoids_twin(squares, movement) and every square in squares { shape.squares.has(square) }
}

// Whether a cut holds all of a piece's beginning but the last square, and `given` in place of that.
spec fn is_one_trade_away(shape: Shape, cut: Cut, given: Square, beginning: [Square]) -> Bool {
  beginning.size >= 2
    and beginning[0] == shape.squares.keys()[0]
    and is_connected(beginning)
    and not beginning.has(given)
    and holds(cut, beginning[..beginning.size - 1])
    and cut.movement.carries(given, beginning[beginning.size - 1])
}

// Whether the list has what comes of trading one square of a known cut.
spec fn has_traded(shape: Shape, cuts: [Cut], known: Cut, given: Square) -> Bool {
  opaque
  every beginning: List<Square> {
    if is_one_trade_away(shape, known, given, beginning) {
      any cut in cuts { holds(cut, beginning) }
    }
  }
}

spec fn extends(cuts: [Cut], earlier: [Cut]) -> Bool {
  earlier.size <= cuts.size and every i, cut in earlier { identical(cuts[i], cut) }
}

proof fn trades_are_kept(shape: Shape, earlier: [Cut], cuts: [Cut]) {
  require extends(cuts, earlier)
  claim every known: Cut {
    every given: Square {
      if has_traded(shape, earlier, known, given) { has_traded(shape, cuts, known, given) }
    }
  }
}

proof fn use_trade(shape: Shape, cuts: [Cut], known: Cut, given: Square, beginning: [Square]) {
  require has_traded(shape, cuts, known, given), is_one_trade_away(shape, known, given, beginning)
  require beginning.size <= 1 << 48
  claim any cut in cuts { holds(cut, beginning) }
}

proof fn included_cut_holds(cuts: [Cut], added: Cut) {
  require includes(cuts, added.squares())
  claim every squares: List<Square> {
    if holds(added, squares) {
      any cut in cuts { holds(cut, squares) }
    }
  }
}

// What's left of a cut after a square is given up has all of the beginning that the cut had.
proof fn beginning_is_kept(
  shape: Shape,
  cut: Cut,
  given: Square,
  kept: Set<Square>,
  piece: [Square],
  beginning: [Square],
) {
  require cut.solves(shape), is_one_trade_away(shape, cut, given, beginning)
  require every square: Square {
    kept.has(square) == (square != given and cut.piece.squares.has(square))
  }

  require piece.has(beginning[0]),
    every own in piece {
      kept.has(own) and is_stuck_at(piece, own, kept, cut.movement)
    }

  claim every i in 0..beginning.size - 1 { piece.has(beginning[i]) }

  solution_avoids_twin(shape, cut.squares(), cut.movement)
  prove avoids_twin(kept.keys(), cut.movement)
  prove is_connected(beginning[..beginning.size - 1])
  spreading_fills(piece, beginning[..beginning.size - 1], kept, cut.movement)
}

proof fn trade_fits(shape: Shape, cut: Cut, kept: [Square], given: Square, taken: Square) {
  require cut.solves(shape), cut.movement.undoes_itself(), holds(cut, kept), not kept.has(given)
  require cut.piece.squares.has(given), cut.movement.carries(given, taken)
  claim fits(shape, kept + [taken], cut.movement)

  solution_avoids_twin(shape, cut.squares(), cut.movement)
}

// A square that isn't in a cut's piece A is the twin of one that is.
proof fn missing_square_is_a_twin(shape: Shape, cut: Cut, square: Square) {
  require cut.solves(shape), shape.squares.has(square), not cut.piece.squares.has(square)
  claim any own in cut.squares() { cut.movement.carries(own, square) }
}

// Whether a piece has this square or its twin.
spec fn has_pair(piece: [Square], square: Square, movement: Movement) -> Bool {
  piece.has(square) or any own in piece { movement.carries(own, square) }
}

// A piece that can't grow has one square of each pair, since some solution links all of the pairs.
proof fn stuck_piece_divides(
  shape: Shape,
  piece: [Square],
  solution: [Square],
  movement: Movement,
) {
  require movement.undoes_itself(), is_solution(shape, solution, movement)
  require fits(shape, piece, movement), piece.has(solution[0])
  require every own in piece { is_stuck_at(piece, own, shape.squares, movement) }
  claim divides(shape, piece, movement)

  stuck_piece_has_pairs(shape, piece, solution, movement, solution.size)
}

proof fn stuck_piece_has_pairs(
  shape: Shape,
  piece: [Square],
  solution: [Square],
  movement: Movement,
  count: Int,
) {
  require movement.undoes_itself(), is_solution(shape, solution, movement)
  require piece.has(solution[0]), 1 <= count <= solution.size
  require every own in piece { is_stuck_at(piece, own, shape.squares, movement) }
  claim every i in 0..count { has_pair(piece, solution[i], movement) }
  decreases count

  if count > 1 {
    stuck_piece_has_pairs(shape, piece, solution, movement, count - 1)
    solution_avoids_twin(shape, solution, movement)
    next = solution[count - 1]
    if solution[..count - 1].first_where(square => next.touches(square)) is some(earlier) {
      if shape.squares.keys().first_where(square => movement.carries(next, square)) is some(twin) {
        pairs_spread(shape, piece, movement, earlier, next, twin)
      }
    }
  }
}

proof fn pairs_spread(
  shape: Shape,
  piece: [Square],
  movement: Movement,
  earlier: Square,
  next: Square,
  twin: Square,
) {
  require movement.undoes_itself(), next.touches(earlier), has_pair(piece, earlier, movement)
  require movement.carries(next, twin),
    next != twin,
    shape.squares.has(next),
    shape.squares.has(twin)
  require every own in piece { is_stuck_at(piece, own, shape.squares, movement) }
  claim has_pair(piece, next, movement)
}

// Once every square of every known cut has been traded, the list is complete.
spec fn is_fully_traded(shape: Shape, movement: Movement, cuts: [Cut]) -> Bool {
  cuts.size > 0 and every cut in cuts {
    cut.solves(shape)
      and cut.movement == movement
      and every given in cut.squares() { has_traded(shape, cuts, cut, given) }
  }
}

proof fn trading_reaches(shape: Shape, movement: Movement, cuts: [Cut], piece: List<Square>) {
  require is_fully_traded(shape, movement, cuts), is_solution(shape, piece, movement)
  require piece.size <= 1 << 48
  claim includes(cuts, piece)

  trading_reaches_beginning(shape, movement, cuts, piece, piece.size)
  if cuts.first_where(cut => holds(cut, piece[..piece.size])) is some(cut) {
    no_piece_is_inside_another(shape, movement, cut.squares(), piece)
  }
}

proof fn no_piece_is_inside_another(
  shape: Shape,
  movement: Movement,
  outer: [Square],
  inner: [Square],
) {
  require divides(shape, outer, movement), divides(shape, inner, movement)
  require every square in inner { outer.has(square) }
  claim have_same_squares(outer, inner)
}

proof fn trading_reaches_beginning(
  shape: Shape,
  movement: Movement,
  cuts: [Cut],
  piece: List<Square>,
  count: Int,
) {
  require is_fully_traded(shape, movement, cuts), is_solution(shape, piece, movement)
  require 1 <= count <= piece.size <= 1 << 48
  claim any cut in cuts { holds(cut, piece[..count]) }
  decreases count

  if count > 1 {
    trading_reaches_beginning(shape, movement, cuts, piece, count - 1)
    solution_avoids_twin(shape, piece, movement)
    next = piece[count - 1]
    if cuts.first_where(cut => holds(cut, piece[..count - 1])) is some(cut) {
      if not cut.piece.squares.has(next) {
        missing_square_is_a_twin(shape, cut, next)
        if cut.squares().first_where(own => movement.carries(own, next)) is some(given) {
          use_trade(shape, cuts, cut, given, piece[..count])
        }
      }
    }
  }
}
