import ./model

expect is_solid(Shape.parse("#.#\n###"))
expect not is_solid(Shape.parse("##.##"))
expect not is_solid(Shape.parse("#.\n.#"))
expect not is_solid(Shape.parse("###\n#.#\n###"))
expect not is_solid(Shape.parse("##.\n#.#\n###"))

test "a board with gaps is solid just when the model says so" {
  var rng = random.new(1), verdicts = Set<(Bool, Bool)>()
  for _ in 0..300 {
    var squares = List<Square>()
    for index in 0..30 {
      if rng.below(4) > 0 { squares.push(Square { row: index / 6, column: index % 6 }) }
    }

    shape = Shape.of(squares) else continue
    places = model.places_in(shape.drawing())
    expect is_solid(shape) == (model.is_in_one_piece(places) and not model.has_hole(places))
    verdicts.add((model.is_in_one_piece(places), model.has_hole(places)))
  }

  expect verdicts.size == 4
}

type HalfSize = Int where 1 <= it <= 7

test "a grown shape has the right size, is connected and can be cut" (seed: Int, half: HalfSize) {
  var rng = random.new(seed)
  shape = grow_shape(edit rng, 2 * half) else return
  places = model.places_in(shape.drawing())
  expect places.size == 2 * half
  expect model.is_in_one_piece(places)
  expect not model.all_solutions(places).is_empty()
}

test "a larger shape is in one part too, and has no holes" {
  size = each(16, 24, 40, 100)
  var rng = random.new(2)
  for _ in 0..100 {
    places = model.places_in((grow_shape(edit rng, size) else continue).drawing())
    expect places.size == size and model.is_in_one_piece(places) and not model.has_hole(places)
  }
}

test "many tries succeed, at any size" {
  size = each(8, 20, 100)
  var rng = random.new(1), successes = 0
  for _ in 0..200 {
    if grow_shape(edit rng, size) is not none { successes += 1 }
  }

  expect successes >= 40
}
