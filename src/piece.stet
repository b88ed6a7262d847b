// A set of squares that is connected through edges, because it can only grow across one.
import ./grid { Square }
import ./movement { Movement }

// Each square after the first touches an earlier one. The squares of any connected set can be
// listed in this way, starting from any of them.
pub spec fn is_connected(squares: [Square]) -> Bool {
  every i in 1..squares.size {
    any j in 0..i { squares[i].touches(squares[j]) }
  }
}

// No square of a piece lands on a square of the same piece.
pub spec fn avoids_twin(squares: [Square], movement: Movement) -> Bool {
  every from in squares {
    every to in squares { not movement.carries(from, to) }
  }
}

// Whether adding a square would make a piece overlap its twin.
pub spec fn clashes(squares: [Square], added: Square, movement: Movement) -> Bool {
  movement.carries(added, added)
    or any own in squares { movement.carries(own, added) or movement.carries(added, own) }
}

// Whether a piece has no way to grow from its square `own`.
pub spec fn is_stuck_at(
  squares: [Square],
  own: Square,
  allowed: Set<Square>,
  movement: Movement,
) -> Bool {
  every next in allowed {
    if next.touches(own) { squares.has(next) or clashes(squares, next, movement) }
  }
}

pub type Piece { pub readonly squares: Set<Square> }
  claim @squares.size > 0 and is_connected(@squares.keys())

pub fn Piece.new(start: Square) -> Piece {
  claim result.squares.keys() == [start]

  var squares = Set<Square>()
  squares.add(start)
  Piece { squares }
}

pub fn Piece.size(self) -> Int { @squares.size }

pub fn Piece.has(self, square: Square) -> Bool { @squares.has(square) }

// Whether a square touches one of the piece's.
pub fn Piece.borders(self, square: Square) -> Bool {
  claim result == any own in @squares { square.touches(own) }

  square.neighbors().any(neighbor => @has(neighbor))
}

// Adds a square if it's new and touches the piece, and returns whether it did.
pub fn Piece.attach(edit self, square: Square) -> Bool {
  claim result
    == (not (old @squares).has(square) and any own in old @squares { square.touches(own) })
  claim @squares.keys()
    == if result { (old @squares).keys() + [square] } else { (old @squares).keys() }

  if @has(square) or not @borders(square) { return false }
  @squares.add(square)
  true
}

// Whether the piece can take this square and still not overlap its twin, which is the piece after
// the movement.
pub fn Piece.has_room_for(self, square: Square, movement: Movement) -> Bool {
  claim result == not clashes(@squares.keys(), square, movement)

  twin = movement.apply(square)
  twin != square and not @has(twin) and not @has(movement.undo(square))
}

// Spreads over as many of the `allowed` squares as it can, nearest first, without overlapping its
// twin.
pub fn Piece.spread(edit self, allowed: Set<Square>, movement: Movement) {
  claim (old @squares).keys().is_prefix_of(@squares.keys())
  claim every square in @squares { (old @squares).has(square) or allowed.has(square) }
  claim if avoids_twin((old @squares).keys(), movement) { avoids_twin(@squares.keys(), movement) }
  claim every own in @squares { is_stuck_at(@squares.keys(), own, allowed, movement) }

  var done = 0
  while done < @squares.size {
    invariant every i in 0..done {
      is_stuck_at(@squares.keys(), @squares.keys()[i], allowed, movement)
    }

    spec before = @squares.keys()
    neighbors = @squares.key_at(done).neighbors()
    for at, neighbor in neighbors {
      invariant before.is_prefix_of(@squares.keys())
      invariant every next in neighbors[..at] {
        if allowed.has(next) {
          @squares.has(next) or clashes(@squares.keys(), next, movement)
        }
      }

      if allowed.has(neighbor) and @has_room_for(neighbor, movement) { _ = @attach(neighbor) }
    }

    done += 1
  }
}

// A piece that has spread as far as it can holds any connected squares that start inside it, if
// they're all allowed, and the allowed squares don't clash with each other.
pub proof fn spreading_fills(
  squares: [Square],
  wanted: [Square],
  allowed: Set<Square>,
  movement: Movement,
) {
  require is_connected(wanted), wanted.size > 0, squares.has(wanted[0])
  require every square in squares + wanted { allowed.has(square) }
  require avoids_twin(allowed.keys(), movement)
  require every own in squares { is_stuck_at(squares, own, allowed, movement) }
  claim every square in wanted { squares.has(square) }
  decreases wanted.size

  last = wanted.size - 1
  if last > 0 {
    spreading_fills(squares, wanted[..last], allowed, movement)
    prove not clashes(squares, wanted[last], movement)
  }
}
