import random
import tasks
import ./grower
import ./maker
import ./model

expect [1, 9, 10, 19, 20].map(guesses => grade_for(guesses).name)
  == ["easy", "easy", "medium", "medium", "hard"]

test "a small shape has no false leads" {
  expect count_guesses(Shape.parse("###\n###\n..#\n..#")) == 1
}

// Pieces of 7 or 8 squares come from slides by 7, 8, 10 and 11, and from mirrors at four places on
// each side of the middle. Each of those twelve also works with the row turned upside down.
test "the false leads of a row of 18, counted by hand" {
  expect count_guesses(Shape.parse("#".repeat(18))) == 2 * 12 + 1
}

test "squares that pair off into scattered pieces aren't a lead" {
  row = Shape.parse("#".repeat(18))
  expect largest_piece(row, Movement { turn: :unturned, down: 0, right: 1 }) == 1
  expect largest_piece(row, Movement { turn: :unturned, down: 0, right: 7 }) == 7
}

test "turning or flipping a puzzle doesn't change its grade" (seed: Int, turn: Turn) {
  var rng = random.new(seed)
  shape = grower.grow_shape(edit rng, 20) else return
  expect count_guesses(shape.turned(turn)) == count_guesses(shape)
}

// At 16 and 18 squares the limit is the 7 squares, at 24, 32 and 40 twins can cover exactly three
// quarters, and at the other sizes they can't.
test "a real puzzle has as many guesses as the model counts" {
  for puzzle in maker.make(1, [each(16, 18, 22, 24, 26, 30, 32, 40)], none, 4) {
    expect puzzle.guesses == model.guesses(model.places_in(puzzle.shape.drawing()))
  }
}

test "a puzzle of each grade has that grade by the model's count" {
  (grade, least, most) = each((Grade.easy, 1, 9), (Grade.medium, 10, 19), (Grade.hard, 20, 999))
  for puzzle in maker.make(2, [24], grade, 4) {
    expect least <= model.guesses(model.places_in(puzzle.shape.drawing())) <= most
  }
}

test "the model agrees on shapes that make wouldn't offer" {
  drawing = each(
    "#".repeat(18),
    "####\n".repeat(6),
    "######\n#....#\n#....#\n#....#\n######",
    "#####..#####\n####...####.\n#.......#...",
    "...#\n#####\n.#####\n######\n.#####\n..#",
  )

  expect count_guesses(Shape.parse(drawing)) == model.guesses(model.places_in(drawing))
}

test "a shape of up to 14 squares has no false leads" (seed: Int) {
  var rng = random.new(seed)
  expect count_guesses(grower.grow_shape(edit rng, 14) else return) == 1
}

// The two limits, each from both sides.
expect is_convincing(Shape.parse("#".repeat(16)), 7)
  and not is_convincing(Shape.parse("#".repeat(16)), 6)

expect is_convincing(Shape.parse("#".repeat(200)), 75)
  and not is_convincing(Shape.parse("#".repeat(200)), 74)

test "a long row is graded in little memory" {
  row = Shape.parse("#".repeat(600))
  expect tasks.isolated(limits: tasks.Limits { memory: 2 << 20 }, () => count_guesses(row)) == 901
}
