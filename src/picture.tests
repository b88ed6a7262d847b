import random
import ./grower
import ./helpers { piece_of }
import ./model { Place }
import ./solver

// The symbols that reach up, down, left and right from a corner.
const arms: List<Text> = ["│└┘├┤┴┼", "│┌┐├┤┬┼", "─┐┘┤┬┴┼", "─┌└├┬┴┼"]

// Checks that a picture has a wall just where two regions meet, that its corners join those walls,
// and that just the shape's squares have labels.
fn check_picture(picture: Str, regions: [List<Place>]) {
  lines = picture.lines().map(line => line.char_list())
  places = regions.join([])
  height = (places.map(place => place.0).max() else 0) + 1
  width = (places.map(place => place.1).max() else 0) + 1
  expect lines.size == 2 * height + 1 and lines.all(line => line.size <= 4 * width + 1)

  for row in 0..=height {
    for column in 0..=width {
      [above_left, above, left, here] = [(-1, -1), (-1, 0), (0, -1), (0, 0)].map(
        ((down, right)) => {
          regions.find_where(region => region.has((row + down, column + right)))
        }
      ) else panic("a corner has four squares")

      corner = symbols(lines, 2 * row, 4 * column, 1)
      expect arms.map(arm => arm.contains(corner))
        == [above_left != above, left != here, above_left != left, above != here]
      expect symbols(lines, 2 * row, 4 * column + 1, 3) == if above != here { "───" } else { "   " }
      expect symbols(lines, 2 * row + 1, 4 * column, 2) == if left != here { "│ " } else { "  " }
      expect symbols(lines, 2 * row + 1, 4 * column + 2, 1).is_blank() == (here is none)
    }
  }
}

// Past the end of a line, or of the picture, everything is blank.
fn symbols(lines: [List<Char>], y: Int, x: Int, count: Int) -> Text {
  var text = ""
  for at in x..x + count {
    text.push_char(if y < lines.size and at < lines[y].size { lines[y][at] } else { ' ' })
  }

  text
}

test "the walls are the outline and the cut, and a puzzle or a hint shows only the outline" {
  // These have a hole, separate parts, and pieces that meet at a corner.
  var shapes = ["###\n#.#\n###", "##..#\n#..##", "##..\n..##"].map(drawing => Shape.parse(drawing))
  var rng = random.new(1)
  for _ in 0..60 { shapes.push(grower.grow_shape(edit rng, 24) else continue) }

  for shape in shapes {
    places = model.places_in(shape.drawing())
    check_picture(of_shape(shape), [places])

    cuts = solver.solve(shape, 4).cuts
    expect not cuts.is_empty()
    for cut in cuts {
      first = piece_of(cut)
      check_picture(of_cut(shape, cut), [first, places.filter(place => not first.has(place))])
      check_picture(of_beginning(shape, [shape.anchor()], [cut.movement.apply(shape.anchor())]), [
        places,
      ])
    }
  }
}
