import random
import tasks
import ./grower
import ./helpers { piece_of, shape_of }
import ./model { Place }
import ./solver

// Returns the places whose labels begin like this.
fn labeled(picture: [Str], label: Str) -> List<Place> {
  var places = List<Place>()
  for y, line in picture {
    symbols = line.char_list()
    for x in 0..symbols.size - 1 {
      if "{symbols[x]}{symbols[x + 1]}".starts_with(label) { places.push((y / 2, x / 4)) }
    }
  }

  places
}

// Does as the words say to a place that's measured from the star.
fn obey(words: Str, down: Int, right: Int) -> Place {
  if words.contains("counterclockwise") { return (-right, down) }
  if words.contains("clockwise") { return (right, -down) }
  if words.contains("half turn") { return (-down, -right) }
  if words.contains("left to right") { return (down, -right) }
  if words.contains("top to bottom") { return (-down, right) }
  if words.contains("\\ diagonal") { return (right, down) }
  if words.contains("/ diagonal") { return (-right, -down) }
  (down, right)
}

test "following a printed solution carries its A squares onto its B squares" {
  var rng = random.new(1), shapes: List<Shape> = [Shape.parse("####\n".repeat(4))]
  for _ in 0..200 { shapes.push(grower.grow_shape(edit rng, 18) else continue) }

  var turns = Set<Turn>()
  for shape in shapes {
    for cut in solver.solve(shape, 30).cuts {
      turns.add(cut.movement.turn)
      text = solution(shape, cut)
      lines = text.lines()
      picture = lines[..lines.size - 1]
      [from] = labeled(picture, "A*") else panic("A has one star")
      [to] = labeled(picture, "B*") else panic("B has one star")
      moved = labeled(picture, "A").map(((row, column)) => {
        (down, right) = obey(lines[picture.size], row - from.0, column - from.1)
        (to.0 + down, to.1 + right)
      })

      expect moved.sorted() == labeled(picture, "B")
      expect (labeled(picture, "A") + moved).sorted() == model.places_in(shape.drawing())
    }
  }

  expect turns.size == 8
}

// Returns the model's shapes that fit in three rows of four, each against the top left corner.
fn small_shapes() -> Set<List<Place>> {
  var shapes = Set<List<Place>>()
  for mask in 1..(1 << 12) {
    var places = List<Place>()
    for index in 0..12 {
      if (mask >> index) & 1 == 1 { places.push((index / 4, index % 4)) }
    }

    shapes.add(model.in_corner(places))
  }

  shapes
}

test "the printed verdict has the model's count, and only a unique solution is graded" {
  limit = each(1, 2, 10)
  for places in small_shapes() {
    shape = shape_of(places)
    printed = of_solutions(shape, solver.solve(shape, limit))
    count = model.all_solutions(places).size
    expected = match count {
      0 => "No solution."
      1 => "Unique solution."
      _ if count > limit => "More than {limit} solution"
      else => "{count} solutions."
    }

    expect printed.starts_with(expected)
    expect printed.contains("Every possible movement was checked") == (count <= limit)
    expect printed.contains("Grade") == (count == 1)
    expect printed.count("lands on") == min(count, limit)
  }
}

test "a slide is described before a rotation, and a rotation before a flip" {
  for places in small_shapes() {
    shape = shape_of(places)
    for cut in solver.solve(shape, 100).cuts {
      first = piece_of(cut)
      second = model.in_corner(places.filter(place => not first.has(place)))

      // The model lists each rotation and then its mirror image, and the seventh is unturned.
      fits = model.layouts(first).map(layout => layout == second)
      expected = if fits[6] {
        "Slide A"
      } else if fits[0] or fits[2] or fits[4] {
        "Give A"
      } else {
        "Flip A"
      }

      expect solution(shape, cut).contains(expected)
    }
  }
}

// Repeats some steps, each of which goes down or to the right, to make a path of 480 squares.
fn thin_shape(steps: Str) -> Shape {
  var places: List<Place> = [(0, 0)]
  for at in 0..479 {
    (row, column) = places[at]
    places.push(if steps[at % steps.size] == 'v' { (row + 1, column) } else { (row, column + 1) })
  }

  shape_of(places)
}

test "a thin shape is solved, graded and drawn in little memory" {
  shape =
    thin_shape(each(">", "v", ">v", ">>>v", ">>>>>>vvvvvv", ">".repeat(240) + "v".repeat(240)))
  printed = tasks.isolated(limits: tasks.Limits { memory: 3 << 20 }, () => {
    of_solutions(shape, solver.solve(shape, 10))
  })

  expect printed.contains("Grade")
}
