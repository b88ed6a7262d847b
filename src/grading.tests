import random
import ./grower

expect [1, 9, 10, 19, 20].map(guesses => grade_for(guesses).name)
  == ["easy", "easy", "medium", "medium", "hard"]

test "a small shape has no false leads" {
  expect count_guesses(Shape.parse("###\n###\n..#\n..#")) == 1
}

// Pieces of 7 or 8 squares come from slides by 7, 8, 10 and 11, and from mirrors at four places on
// each side of the middle. Each of those twelve also works with the row turned upside down.
test "the false leads of a row of 18, counted by hand" {
  expect count_guesses(Shape.parse("#".repeat(18))) == 2 * 12 + 1
}

test "squares that pair off into scattered pieces aren't a lead" {
  row = Shape.parse("#".repeat(18))
  expect largest_piece(row, Movement { turn: :unturned, down: 0, right: 1 }) == 1
  expect largest_piece(row, Movement { turn: :unturned, down: 0, right: 7 }) == 7
}

test "turning or flipping a puzzle doesn't change its grade" (seed: Int, turn: Turn) {
  var rng = random.new(seed)
  shape = grower.grow_shape(edit rng, 20) else return
  expect count_guesses(shape.turned(turn)) == count_guesses(shape)
}
