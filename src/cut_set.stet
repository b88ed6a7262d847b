// The different cuts of one shape, in the order that they were found.
import ./cut { Cut }
import ./shape { Shape }

// A key says which of the shape's squares are in piece A. The movement isn't part of it, since
// several movements give the same cut if a piece is symmetric.
pub type CutSet { by_coloring: Map<List<Bool>, Cut> }

pub fn CutSet.new() -> CutSet { CutSet { by_coloring: Map() } }

pub fn CutSet.size(self) -> Int { @by_coloring.size }

pub fn CutSet.at(self, index: Int) -> Cut { @by_coloring.value_at(index) }

// Adds a cut, unless one with the same pieces is already here.
pub fn CutSet.add(edit self, shape: Shape, take cut: Cut) {
  coloring = shape.squares.map(square => cut.piece.has(square))
  if not @by_coloring.has(coloring) { @by_coloring[coloring] = cut }
}

pub fn CutSet.list(self) -> List<Cut> { @by_coloring.values() }
