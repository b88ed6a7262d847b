test "a shape with several cuts, or an obvious one, isn't a puzzle" {
  expect Puzzle.of(Shape.parse("####\n####")) is none
  expect Puzzle.of(Shape.parse("####\n.##.")) is none
  expect Puzzle.of(Shape.parse("###\n###\n..#\n..#")) is not none
}

test "a shape that isn't a puzzle is refused with its first flaw" {
  expect fair_cut(Shape.parse("###")) fails :no_solution
  expect fair_cut(Shape.parse("##\n##")) fails :several_solutions
  expect fair_cut(Shape.parse("####\n.##.")) fails :obvious_cut(:symmetric)
}
