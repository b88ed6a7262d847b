import ./helpers { pieces_of }
import ./maker
import ./model
import ./puzzle { fair_cut }

fn turned(puzzle: Puzzle, turn: Turn) -> Puzzle {
  shape = puzzle.shape.turned(turn)
  Puzzle(shape, fair_cut(shape))
}

test "the model finds the same near copies, any way up, and whichever is given first" {
  puzzles = [12, 14, 16, 18, 22].flat_map(size => maker.make(1, [size], none, 16))
  var at_limit = 0, too_small = 0, across_cut = 0
  for at, small in puzzles {
    copies = Turn.all.map(turn => turned(small, turn))
    for large in puzzles[at..] {
      (inner, outer) = (pieces_of(small), pieces_of(large))
      expected = model.are_near_copies(inner, outer)
      for other in copies {
        expect are_near_copies(other, large) == expected
          and are_near_copies(large, other) == expected
      }

      spare = 4 * small.shape.size() - 3 * large.shape.size()
      whole = outer.0 + outer.1
      if spare == 0 and expected { at_limit += 1 }
      if spare == -2 and model.lies_inside(inner, outer.0, outer.1) { too_small += 1 }
      if spare >= 0 and inner.0.size < outer.0.size and not expected {
        if model.lies_inside(inner, whole, whole) { across_cut += 1 }
      }
    }
  }

  // Some had exactly three quarters of the squares, and some that fit had just too few. Others fit
  // inside the larger shape, but not inside its pieces.
  expect at_limit > 0 and too_small > 0 and across_cut > 0
}
