import random
import ./grower
import ./model { Place }
import ./movement { Turn }
import ./solver

// Returns the places that have this letter in the picture under the three hints.
fn lettered(hints: Str, letter: Char) -> List<Place> {
  var places = List<Place>()
  for y, line in hints.lines()[3..] {
    for x, symbol in line.char_list() {
      if symbol == letter { places.push((y / 2, x / 4)) }
    }
  }

  places
}

// Returns what the first hint says happens to a place, apart from the shift.
fn turns_named(hint: Str, place: Place) -> List<Place> {
  (row, column) = place
  if hint.contains("slides") { return [(row, column)] }
  if hint.contains("quarter turn") { return [(column, -row), (-column, row)] }
  if hint.contains("half turn") { return [(-row, -column)] }
  if hint.contains("diagonal") { return [(column, row), (-column, -row)] }
  [(row, -column), (-row, column)]
}

// Checks the three printed hints against the only solution that the model found.
fn check_hints(hints: Str, places: [Place], first: [Place], shown: Int) {
  second = places.filter(place => not first.has(place))

  // Some movement of the kind in hint 1 pairs the squares in hint 2, and carries the whole piece.
  numbers = hints.lines()[1].words().filter_map(word => word.trim_chars(ascii_set(",.")).to_int())
  [from_row, from_column, to_row, to_column] = numbers else panic("hint 2 names two squares")
  expect first.has((from_row - 1, from_column - 1))
  images = first.map(((row, column)) => {
    turns_named(hints.lines()[0], (row + 1 - from_row, column + 1 - from_column))
      .map(((down, right)) => (to_row - 1 + down, to_column - 1 + right))
  })

  in_a = lettered(hints, 'A')
  in_b = lettered(hints, 'B')
  expect in_a.size == shown and in_a.all(place => first.has(place))
  expect in_b.size == shown and in_b.all(place => second.has(place))
  expect model.is_in_one_piece(in_a)

  // The same movement carries the lettered squares of hint 3, and the stars are on hint 2's.
  expect [0, images[0].size - 1].any(way => {
    images.map(image => image[way]).sorted() == second
      and in_a.map(place => images[first.find(place) else panic("it's in A")][way]).sorted() == in_b
  })

  expect lettered(hints, '*') == [(from_row - 1, from_column - 1), (to_row - 1, to_column - 1)]
}

test "every hint, as it's printed, is true of the model's solution" (seed: Int) {
  var rng = random.new(seed)
  shape = grower.grow_shape(edit rng, 14) else return
  hints = up_to(3, shape, solver.solve(shape, 1).unique() else return)
  places = model.places_in(shape.drawing())
  [first] = model.all_solutions(places) else panic("the solver called it unique")
  check_hints(hints, places, first, 3)
}

test "hints of every kind are true at the default size, whichever way up the shape is" {
  // No grown shape needs a half turn, so the first one is drawn.
  var shapes: List<Shape> = [Shape.parse("#####\n.###\n..####\n.....####\n.......###\n......#####")]
  var rng = random.new(1), turns = Set<Turn>()
  for _ in 0..40 { shapes.push(grower.grow_shape(edit rng, 24) else continue) }

  for index, drawn in shapes {
    for shape in [drawn, drawn.turned(Turn.all[index % 8])] {
      cut = solver.solve(shape, 1).unique() else continue
      places = model.places_in(shape.drawing())
      [first] = model.solutions_by_growing(places) else panic("the solver called it unique")
      check_hints(up_to(3, shape, cut), places, first, 4)
      turns.add(cut.movement.turn)
    }
  }

  expect turns.size == 8
}
