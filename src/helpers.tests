// Converts between the program's values and the plain ones that tests compare. These are kept out
// of model.tests, so that the model imports nothing from the program.
import ./cut { Cut }
import ./grid { Square }
import ./model { Place }
import ./puzzle { Puzzle }
import ./shape { Shape }

pub fn shape_of(places: [Place]) -> Shape {
  Shape.of(places.map(((row, column)) => Square { row, column })) else panic("it has no squares")
}

// Returns them in sorted order, as the model lists them.
pub fn places_of(squares: Set<Square>) -> List<Place> {
  squares.map(square => (square.row, square.column)).sorted()
}

// Returns the places of piece A.
pub fn piece_of(cut: Cut) -> List<Place> { places_of(cut.piece.squares) }

pub fn pieces_of(puzzle: Puzzle) -> model.Pieces {
  model.pieces(model.places_in(puzzle.shape.drawing()), piece_of(puzzle.cut))
}

pub fn drawings_of(puzzles: [Puzzle]) -> List<Text> {
  puzzles.map(puzzle => puzzle.shape.drawing())
}
