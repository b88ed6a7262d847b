import random
import ./grid { Square }
import ./helpers { piece_of, places_of, shape_of }
import ./model { Place }

// Returns the number of solutions, after comparing each with the model's.
fn count_checked(places: [Place]) -> Int {
  shape = shape_of(places)
  expected = model.all_solutions(places_of(shape.squares))
  solutions = solve(shape, 10_000)
  expect solutions.is_complete
  expect solutions.cuts.map(cut => piece_of(cut)).sorted() == expected
  expect (solve(shape, 1).unique() is not none) == (expected.size == 1)
  expected.size
}

fn count(drawing: Str) -> Int { count_checked(model.places_in(drawing)) }

test "exchanging the colors doesn't make a second solution" { expect count("##") == 1 }

test "a cut that several movements give is one solution" { expect count("######") == 1 }

test "shapes that can't be cut" {
  expect count("#") == 0
  expect count("###") == 0
  expect count("###\n.#.") == 0
}

test "pieces can't be joined at a corner" { expect count("#...\n.#..\n..#.\n...#") == 0 }

test "a shape may already be in two parts, or have a hole" {
  expect count("##..#\n#..##") == 1
  expect count("###\n#.#\n###") == 4
}

test "a pinwheel's loops under a quarter turn give nothing more" {
  expect count(".#..\n.###\n###.\n..#.") == 2
}

test "every shape that fits in a small box agrees with the model" {
  set_time_limit(120s)
  (height, width) = each((4, 4), (3, 5), (2, 7))
  for mask in 1..(1 << (height * width)) {
    var places = List<Place>()
    for index in 0..height * width {
      if (mask >> index) & 1 == 1 { places.push((index / width, index % width)) }
    }

    _ = count_checked(places)
  }
}

// Grows a piece of up to `size` squares at random, and returns it with its twin.
fn hidden_twins(seed: Int, movement: Movement, size: Int) -> (List<Place>, List<Place>) {
  var rng = random.new(seed), piece: List<Square> = [Square { row: 0, column: 0 }]
  for _ in 0..20 * size {
    next = piece[rng.below(piece.size)].neighbors()[rng.below(4)]
    grown = piece + [next]
    if piece.size < size and not grown.any(square => grown.has(movement.apply(square))) {
      piece.push_unique(next)
    }
  }

  (places_of(Set.of(piece)), places_of(Set.of(piece.map(square => movement.apply(square)))))
}

type Shift = Int where -4 <= it <= 4

test "twins of eight squares agree with the model" (
  seed: Int,
  turn: Turn,
  down: Shift,
  right: Shift,
) {
  (first, second) = hidden_twins(seed, Movement { turn, down, right }, 8)
  if first != second { expect count_checked(first + second) >= 1 }
}

test "twins of twelve squares agree with the model" {
  turn = each(Turn.all)
  for seed, (down, right) in [(0, 3), (2, 2), (3, 1), (-1, 4), (1, -2), (3, 0)] {
    (first, second) = hidden_twins(seed, Movement { turn, down, right }, 12)
    if first == second { continue }
    shape = shape_of(first + second)
    expect solve(shape, 10_000).cuts.map(cut => piece_of(cut)).sorted()
      == model.solutions_by_growing(places_of(shape.squares))
  }
}

test "the solutions of larger twins are twins" (seed: Int, turn: Turn, down: Shift, right: Shift) {
  (first, second) = hidden_twins(seed, Movement { turn, down, right }, 30)
  if first == second { return }
  shape = shape_of(first + second)
  cuts = solve(shape, 5).cuts
  expect 1 <= cuts.size <= 5
  for cut in cuts {
    rest = shape.squares.difference(cut.piece.squares)
    expect model.are_twins(piece_of(cut), places_of(rest))
  }
}

test "a search that stops early is never called unique" {
  board = Shape.parse("####\n".repeat(4))
  stopped = solve(board, 1)
  expect stopped.cuts.size == 1 and not stopped.is_complete and stopped.unique() is none
  expect solve(board, 21).cuts.size == 21 and not solve(board, 21).is_complete
  expect solve(board, 22).cuts.size == 22 and solve(board, 22).is_complete
}
