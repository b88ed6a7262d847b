import ./helpers { shape_of }
import ./model { Place }

const hook = "###\n###\n..#\n..#"

test "a shape is found any way up, at its first number" {
  (first, second, wanted) = (each(Turn.all), each(Turn.all), each(Turn.all))
  shape = Shape.parse(hook)
  catalog = Catalog.of([Shape.parse("##"), shape.turned(first), shape.turned(second)])
  expect catalog.find(shape.turned(wanted)) == 1
}

test "a shape with the same size and frame isn't taken for it" {
  expect Catalog.of([Shape.parse(hook)]).find(Shape.parse("###\n###\n.#.\n.#.")) is none
}

// These are small enough that the same shape often comes up again.
type Coordinate = Int where 0 <= it <= 2

test "the catalog finds the same shapes as the model" (
  drawn: List<(Coordinate, Coordinate, Coordinate, Coordinate, Coordinate, Coordinate)>,
) {
  var catalog = Catalog(), earlier = List<List<Place>>()
  for (a, b, c, d, e, f) in drawn {
    places: List<Place> = Set.of([(a, b), (c, d), (e, f)]).map(((row, column)) => (row, column))
    shape = shape_of(places)
    expected = earlier.find_where(other => model.have_same_shape(other, places))
    expect catalog.find(shape) == expected and catalog.has(shape) == (expected is not none)
    catalog.add(shape)
    earlier.push(places)
  }
}
