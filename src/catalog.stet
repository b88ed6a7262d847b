// Finds a shape among others, however it's slid, turned or flipped.
import ./grid { Square }
import ./movement { Movement, Turn }
import ./shape { Shape, turn_settles_shift }

// Some movement lays one shape exactly on the other.
pub spec fn are_same(one: Shape, other: Shape) -> Bool {
  any movement: Movement {
    movement.carries_onto(one.squares.keys(), other.squares.keys())
  }
}

spec fn are_same_by(one: Shape, other: Shape, turn: Turn) -> Bool {
  any movement: Movement {
    movement.turn == turn and movement.carries_onto(one.squares.keys(), other.squares.keys())
  }
}

// The shapes are numbered from 0 as they're added. Each is kept just the way up that it came, so a
// long list is quick to load, and it's the shape being looked for that's turned.
pub type Catalog {
  pub readonly shapes: ProofOnly<List<Shape>>,
  size: Int,
  first_numbers: Map<List<Square>, Int>,
}
  claim @size == @shapes.size
  claim every number, shape in @shapes {
    @first_numbers.get(shape.squares.keys()) is some(first) and first <= number
  }

  claim every squares, first in @first_numbers {
    0 <= first < @size and @shapes[first].squares.keys() == squares
  }

pub fn Catalog.new() -> Catalog {
  claim result.shapes.size == 0

  Catalog { shapes: proof_only([]), size: 0, first_numbers: Map() }
}

pub fn Catalog.of(shapes: [Shape]) -> Catalog {
  claim identical(result.shapes, shapes)

  var catalog = Catalog()
  for shape in shapes { catalog.add(shape) }
  catalog
}

pub fn Catalog.add(edit self, shape: Shape) {
  claim identical(@shapes, old @shapes + [shape])

  _ = @first_numbers.get_or_insert(shape.squares.keys(), @size)
  @size += 1
  @shapes = proof_only(@shapes + [shape])
}

// Returns the number of the first shape that's the same as this one.
pub fn Catalog.find(self, shape: Shape) -> Int? {
  claim if result is some(first) {
    0 <= first < @shapes.size and are_same(shape, @shapes[first])
  }

  claim every number, other in @shapes {
    if are_same(shape, other) { result is some(first) and first <= number }
  }

  Turn.all.filter_map(turn => @find_turned(shape, turn)).min()
}

fn Catalog.find_turned(self, shape: Shape, turn: Turn) -> Int? {
  claim if result is some(first) {
    0 <= first < @shapes.size and are_same(shape, @shapes[first])
  }

  claim every number, other in @shapes {
    if are_same_by(shape, other, turn) { result is some(first) and first <= number }
  }

  turned = shape.turned(turn)
  prove every other in @shapes {
    if are_same_by(shape, other, turn) { other.squares.keys() == turned.squares.keys() }
  } by {
    turn_settles_squares(shape, turn, turned, other)
  }

  @first_numbers.get(turned.squares.keys())
}

pub fn Catalog.has(self, shape: Shape) -> Bool {
  claim result == any other in @shapes { are_same(shape, other) }

  Turn.all.any(turn => @find_turned(shape, turn) is not none)
}

proof fn turn_settles_squares(shape: Shape, turn: Turn, turned: Shape, other: Shape) {
  require are_same_by(shape, turned, turn), are_same_by(shape, other, turn)
  claim other.squares.keys() == turned.squares.keys()

  // The turn leaves only one place for the squares, and both shapes list them in reading order.
  prove every one: Movement {
    every two: Movement {
      if one.turn == two.turn
          and one.carries_onto(shape.squares.keys(), turned.squares.keys())
          and two.carries_onto(shape.squares.keys(), other.squares.keys()) {
        turned.squares == other.squares
      }
    }
  } by {
    turn_settles_shift(shape, one, turned, two, other)
  }

  same_members_sorted(other.squares.keys(), turned.squares.keys(), (a, b) => a < b)
}
