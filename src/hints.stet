// Hints for a puzzle, each of which gives away more than the last.
import ./cut { Cut }
import ./grid { Square }
import ./movement { Turn }
import ./picture
import ./shape { Shape }

pub const last_level = 3
pub type Level = Int where 1 <= it <= last_level

// Returns the hints up to a level.
pub fn up_to(level: Level, shape: Shape, cut: Cut) -> Text {
  anchor = shape.anchor()
  var hints = "Hint 1: {kind_of(cut.movement.turn)}\n"
  if level >= 2 {
    twin = cut.movement.apply(anchor)
    hints.add("Hint 2: The square at {position(anchor)} matches the one at {position(twin)}.\n")
  }

  if level >= 3 {
    hints.add("Hint 3: Each piece begins like this.\n")
    hints.add(picture.of_beginning(shape, beginning(cut), cut.movement))
  }

  hints
}

table kind_of(turn: Turn) -> Str {
  :unturned                             => "One piece slides onto the other, without turning."
  :clockwise or :counterclockwise       => "One piece is a quarter turn from the other."
  :half_turn                            => "One piece is a half turn from the other."
  :left_to_right or :top_to_bottom      => "The pieces are mirror images, flipped over a row or a column."
  :falling_diagonal or :rising_diagonal => "The pieces are mirror images, flipped over a diagonal."
}

// People count from 1.
fn position(square: Square) -> Text { "row {square.row + 1}, column {square.column + 1}" }

// Returns a third of piece A. It's connected, and starts at the anchor, because the piece's squares
// are in the order that it grew.
fn beginning(cut: Cut) -> List<Square> {
  cut.piece.squares.keys().first_items(cut.piece.size().ceil_div(3))
}
