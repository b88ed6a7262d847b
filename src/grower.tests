import ./model

expect is_solid(Shape.parse("#.#\n###"))
expect not is_solid(Shape.parse("##.##"))
expect not is_solid(Shape.parse("#.\n.#"))
expect not is_solid(Shape.parse("###\n#.#\n###"))
expect not is_solid(Shape.parse("##.\n#.#\n###"))

type HalfSize = Int where 1 <= it <= 7

test "a grown shape has the right size, is connected and can be cut" (seed: Int, half: HalfSize) {
  var rng = random.new(seed)
  shape = grow_shape(edit rng, 2 * half) else return
  places = model.places_in(shape.drawing())
  expect places.size == 2 * half
  expect model.is_in_one_piece(places)
  expect not model.all_solutions(places).is_empty()
}

test "many tries succeed, at any size" {
  size = each(8, 20, 100)
  var rng = random.new(1), successes = 0
  for _ in 0..200 {
    if grow_shape(edit rng, size) is not none { successes += 1 }
  }

  expect successes >= 40
}
