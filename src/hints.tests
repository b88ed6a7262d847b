import random
import ./grower
import ./model { Place }
import ./solver

// Returns the places that have this letter in the picture under the three hints.
fn lettered(hints: Str, letter: Char) -> List<Place> {
  var places = List<Place>()
  for y, line in hints.lines()[3..] {
    for x, symbol in line.char_list() {
      if symbol == letter { places.push((y / 2, x / 4)) }
    }
  }

  places
}

// Returns what the first hint says happens to a place, apart from the shift.
fn turns_named(hint: Str, place: Place) -> List<Place> {
  (row, column) = place
  if hint.contains("slides") { return [(row, column)] }
  if hint.contains("quarter turn") { return [(column, -row), (-column, row)] }
  if hint.contains("half turn") { return [(-row, -column)] }
  if hint.contains("diagonal") { return [(column, row), (-column, -row)] }
  [(row, -column), (-row, column)]
}

test "every hint, as it's printed, is true of the model's solution" (seed: Int) {
  var rng = random.new(seed)
  shape = grower.grow_shape(edit rng, 14) else return
  hints = up_to(3, shape, solver.solve(shape, 1).unique() else return)
  places = model.places_in(shape.drawing())
  [first] = model.all_solutions(places) else panic("the solver called it unique")
  second = places.filter(place => not first.has(place))

  // Some movement of the kind in hint 1 pairs the squares in hint 2, and carries the whole piece.
  numbers = hints.lines()[1].words().filter_map(word => word.trim_chars(ascii_set(",.")).to_int())
  [from_row, from_column, to_row, to_column] = numbers else panic("hint 2 names two squares")
  expect first.has((from_row - 1, from_column - 1))
  images = first.map(((row, column)) => {
    turns_named(hints.lines()[0], (row + 1 - from_row, column + 1 - from_column))
      .map(((down, right)) => (to_row - 1 + down, to_column - 1 + right))
  })

  expect [0, images[0].size - 1].any(way => images.map(image => image[way]).sorted() == second)

  expect lettered(hints, 'A').size == 3 and lettered(hints, 'A').all(place => first.has(place))
  expect lettered(hints, 'B').size == 3 and lettered(hints, 'B').all(place => second.has(place))
}
