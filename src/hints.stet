// Hints for a puzzle, each of which gives away more than the last.
import ./cut { Cut, divides, is_solution }
import ./grid { Square }
import ./movement { Movement }
import ./picture
import ./piece { is_connected }
import ./shape { Shape }
import ./solver { is_only_solution }

pub const last_level = 3
pub type Level = Int where 1 <= it <= last_level

table Kind      | sentence: Str {
  slide         | "One piece slides onto the other, without turning."
  quarter_turn  | "One piece is a quarter turn from the other."
  half_turn     | "One piece is a half turn from the other."
  straight_flip | "The pieces are mirror images, flipped over a row or a column."
  diagonal_flip | "The pieces are mirror images, flipped over a diagonal."
}

// All that the hints say: the kind of movement, and how each piece begins. The second hint names
// the first square of each beginning.
type Clues { kind: Kind, in_a: List<Square>, in_b: List<Square> }

// What a kind means: what becomes of the way from one square to another.
spec fn Kind.describes(self, movement: Movement) -> Bool {
  opaque
  every a: (Square, Square) {
    every b: (Square, Square) {
      if movement.carries(a.0, b.0) and movement.carries(a.1, b.1) {
        down = a.1.row - a.0.row
        right = a.1.column - a.0.column
        way = (b.1.row - b.0.row, b.1.column - b.0.column)
        match self {
          :slide => way == (down, right)
          :quarter_turn => way == (right, -down) or way == (-right, down)
          :half_turn => way == (-down, -right)
          :straight_flip => way == (down, -right) or way == (-down, right)
          :diagonal_flip => way == (right, down) or way == (-right, -down)
        }
      }
    }
  }
}

// Whether the clues are true of the cut that has this piece A.
spec fn Clues.fit(self, shape: Shape, piece: [Square]) -> Bool {
  @in_a.size == @in_b.size
    and (every square in @in_a { piece.has(square) })
    and (every square in @in_b { shape.squares.has(square) and not piece.has(square) })
    and any movement: Movement {
      divides(shape, piece, movement)
        and @kind.describes(movement)
        and every i, square in @in_a { movement.carries(square, @in_b[i]) }
    }
}

// Whoever solves the shape, however they do it, finds that the clues were true.
spec fn Clues.are_true(self, shape: Shape) -> Bool {
  opaque
  every movement: Movement {
    every piece: List<Square> {
      if is_solution(shape, piece, movement) { @fit(shape, piece) }
    }
  }
}

// Returns the hints up to a level.
pub fn up_to(level: Level, shape: Shape, cut: Cut) -> Text {
  proved require is_only_solution(shape, cut)

  Clues.of(shape, cut).in_words(level, shape)
}

fn Clues.of(shape: Shape, cut: Cut) -> Clues {
  proved require is_only_solution(shape, cut)
  claim result.are_true(shape)

  // They show a connected third of piece A, from the shape's first square.
  claim result.in_a.size == cut.piece.squares.size.ceil_div(3)
    and result.in_a[0] == shape.squares.keys()[0]
    and is_connected(result.in_a)

  // The piece's squares are in the order that it grew.
  in_a = cut.piece.squares.keys().first_items(cut.piece.size().ceil_div(3))
  in_b = in_a.map(square => cut.movement.apply(square))
  Clues { kind: kind_of(cut.movement), in_a, in_b }
}

fn kind_of(movement: Movement) -> Kind {
  claim result.describes(movement)

  match movement.turn {
    :unturned => :slide
    :clockwise | :counterclockwise => :quarter_turn
    :half_turn => :half_turn
    :left_to_right | :top_to_bottom => :straight_flip
    :falling_diagonal | :rising_diagonal => :diagonal_flip
  }
}

// This isn't given the cut, so it can only tell what the clues say.
fn Clues.in_words(self, level: Level, shape: Shape) -> Text {
  proved require @are_true(shape)

  var hints = "Hint 1: {@kind.sentence}\n"
  if level >= 2 {
    hints.add(
      "Hint 2: The square at {position(@in_a[0])} matches the one at {position(@in_b[0])}.\n"
    )
  }

  if level >= 3 {
    hints.add("Hint 3: Each piece begins like this.\n")
    hints.add(picture.of_beginning(shape, @in_a, @in_b))
  }

  hints
}

// People count from 1.
fn position(square: Square) -> Text { "row {square.row + 1}, column {square.column + 1}" }
