// Why it's enough to try the shifts that keep one puzzle's frame inside the other's.
part of near_copy

spec fn keeps_frame_inside(shape: Shape, movement: Movement, corner: Square) -> Bool {
  0 <= movement.down < shape.height
    and 0 <= movement.down + corner.row < shape.height
    and 0 <= movement.right < shape.width
    and 0 <= movement.right + corner.column < shape.width
}

// A shape touches each side of its frame, so the frame can't stick out unless a square does.
proof fn nesting_keeps_frame_inside(
  small: Puzzle,
  large: Puzzle,
  movement: Movement,
  corner: Square,
) {
  require nests_either_way(small, large, movement)
  require Movement { turn: movement.turn, down: 0, right: 0 }.carries(
    Square { row: small.shape.height - 1, column: small.shape.width - 1 },
    corner,
  )
  claim keeps_frame_inside(large.shape, movement, corner)

  unfold fits_frame(small.shape.squares.keys(), small.shape.height, small.shape.width)
  unfold fits_frame(large.shape.squares.keys(), large.shape.height, large.shape.width)
  prove every from in small.shape.squares {
    any to in large.shape.squares { movement.carries(from, to) }
  }
}
