import random
import ./grower
import ./model { Place }
import ./solver

// Returns the places whose labels begin like this.
fn labeled(picture: [Str], label: Str) -> List<Place> {
  var places = List<Place>()
  for y, line in picture {
    symbols = line.char_list()
    for x in 0..symbols.size - 1 {
      if "{symbols[x]}{symbols[x + 1]}".starts_with(label) { places.push((y / 2, x / 4)) }
    }
  }

  places
}

// Does as the words say to a place that's measured from the star.
fn obey(words: Str, down: Int, right: Int) -> Place {
  if words.contains("counterclockwise") { return (-right, down) }
  if words.contains("clockwise") { return (right, -down) }
  if words.contains("half turn") { return (-down, -right) }
  if words.contains("left to right") { return (down, -right) }
  if words.contains("top to bottom") { return (-down, right) }
  if words.contains("\\ diagonal") { return (right, down) }
  if words.contains("/ diagonal") { return (-right, -down) }
  (down, right)
}

test "following a printed solution carries its A squares onto its B squares" {
  var rng = random.new(1), shapes: List<Shape> = [Shape.parse("####\n".repeat(4))]
  for _ in 0..200 { shapes.push(grower.grow_shape(edit rng, 18) else continue) }

  var turns = Set<Turn>()
  for shape in shapes {
    for cut in solver.solve(shape, 30).cuts {
      turns.add(cut.movement.turn)
      text = solution(shape, cut)
      lines = text.lines()
      picture = lines[..lines.size - 1]
      [from] = labeled(picture, "A*") else panic("A has one star")
      [to] = labeled(picture, "B*") else panic("B has one star")
      moved = labeled(picture, "A").map(((row, column)) => {
        (down, right) = obey(lines[picture.size], row - from.0, column - from.1)
        (to.0 + down, to.1 + right)
      })

      expect moved.sorted() == labeled(picture, "B")
      expect (labeled(picture, "A") + moved).sorted() == model.places_in(shape.drawing())
    }
  }

  expect turns.size == 8
}
