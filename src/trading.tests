// Counts the cuts for the half turn about the middle of a drawing.
fn half_turn_count(drawing: Str, limit: Int = 10_000) -> Int {
  shape = Shape.parse(drawing)
  movement = Movement { turn: :half_turn, down: shape.height - 1, right: shape.width - 1 }
  cuts_by_trading(shape, movement, limit).size()
}

fn board(side: Int) -> Text { ("#".repeat(side) + "\n").repeat(side) }

// The published counts are 1, 6 and 255 (OEIS A113900), but they take a cut's rotations and
// reflections as one. The straight cut has two of those, and every other cut has four.
test "square boards have their known numbers of cuts" {
  expect half_turn_count(board(2)) == 4 * 1 - 2
  expect half_turn_count(board(4)) == 4 * 6 - 2
  expect half_turn_count(board(6)) == 4 * 255 - 2
}

test "the search stops just past its limit" {
  expect half_turn_count(board(4), limit: 22) == 22
  expect half_turn_count(board(4), limit: 21) == 22
  expect half_turn_count(board(30), limit: 5) == 6
}

test "a square at the center has no twin" { expect half_turn_count(board(3)) == 0 }

test "large ends that offer no choice don't slow the search" {
  block = ("#".repeat(20) + "\n").repeat(20)
  dumbbell = block
    + "#\n##\n##\n.#\n".lines().map(line => ".".repeat(19) + line + "\n").join("")
    + block.lines().map(line => ".".repeat(20) + line + "\n").join("")
  expect half_turn_count(dumbbell) == 2
}
