// What would let a person see a cut at a glance.
import ./cut { Cut }
import ./grid { Square }
import ./movement { Turn }
import ./shape { Shape }

pub type Giveaway = symmetric_shape | straight_cut | short_cut

// One edge of the cut: the top of a square, or its left side.
type Edge = above(Square) | left_of(Square)

pub fn giveaway(shape: Shape, cut: Cut) -> Giveaway? {
  edges = edges_of(shape, cut)
  if is_symmetric(shape) {
    :symmetric_shape
  } else if is_straight(edges) {
    :straight_cut
  } else if is_short(edges, shape) {
    :short_cut
  } else {
    none
  }
}

fn is_symmetric(shape: Shape) -> Bool {
  Turn.all.any(turn => turn != :unturned and shape.turned(turn).squares == shape.squares)
}

fn is_straight(edges: [Edge]) -> Bool { edges.all(edge => are_in_line(edge, edges[0])) }

fn are_in_line(one: Edge, other: Edge) -> Bool {
  match (one, other) {
    (:above(a), :above(b)) => a.row == b.row
    (:left_of(a), :left_of(b)) => a.column == b.column
    else => false
  }
}

// A cut is a narrow neck if it's shorter than the side of a square that has the shape's area.
fn is_short(edges: [Edge], shape: Shape) -> Bool { edges.size * edges.size < shape.size() }

fn edges_of(shape: Shape, cut: Cut) -> List<Edge> {
  var edges = List<Edge>()
  for square in shape.squares {
    is_in_a = cut.piece.has(square)
    [above, left, _, _] = square.neighbors()
    if shape.has(above) and cut.piece.has(above) != is_in_a { edges.push(:above(square)) }
    if shape.has(left) and cut.piece.has(left) != is_in_a { edges.push(:left_of(square)) }
  }

  edges
}
