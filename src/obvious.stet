// What would let a person see a cut at a glance.
import ./cut { Cut }
import ./movement { Turn }
import ./shape { Shape }

pub type Giveaway = symmetric_shape | straight_cut | short_cut

type GridLine = above_row(Int) | left_of_column(Int)

pub fn giveaway(shape: Shape, cut: Cut) -> Giveaway? {
  edges = edges_of(shape, cut)
  if is_symmetric(shape) {
    :symmetric_shape
  } else if is_straight(edges) {
    :straight_cut
  } else if is_short(edges, shape) {
    :short_cut
  } else {
    none
  }
}

fn is_symmetric(shape: Shape) -> Bool {
  Turn.all.any(turn => turn != :unturned and shape.turned(turn).squares == shape.squares)
}

// A small jog doesn't hide a straight cut, so it's enough that over two thirds of it is on one
// line.
fn is_straight(edges: [GridLine]) -> Bool {
  edges.is_empty() or edges.any(line => 3 * edges.count(edge => edge == line) > 2 * edges.size)
}

// A cut is a narrow neck if it's shorter than the side of a square that has the shape's area.
fn is_short(edges: [GridLine], shape: Shape) -> Bool { edges.size * edges.size < shape.size() }

// Returns the line that each edge of the cut lies on.
fn edges_of(shape: Shape, cut: Cut) -> List<GridLine> {
  var edges = List<GridLine>()
  for square in shape.squares {
    is_in_a = cut.piece.has(square)
    [above, left, _, _] = square.neighbors()
    if shape.has(above) and cut.piece.has(above) != is_in_a { edges.push(:above_row(square.row)) }
    if shape.has(left) and cut.piece.has(left) != is_in_a {
      edges.push(:left_of_column(square.column))
    }
  }

  edges
}
