import ./solver

// Judges the only cut of a shape, which has to be the same however the shape is turned.
fn judge(drawing: Str) -> Giveaway? {
  shape = Shape.parse(drawing).turned(each(Turn.all))
  giveaway(shape, solver.solve(shape, 1).unique() else panic("it should have one solution"))
}

test "a mirror gives the cut away" { expect judge("####\n.##.") == :symmetric_shape }

test "a half turn gives the cut away" { expect judge("###..\n..###") == :symmetric_shape }

test "a straight cut is obvious, however long" {
  expect judge("#.....\n#####.\n.#####\n.#....") == :straight_cut
}

test "a straight cut with a small jog is obvious" {
  expect judge("##.\n".repeat(7) + ".##") == :straight_cut
}

test "a bent cut through a narrow neck is obvious" {
  expect judge("#####\n.#.##\n....#\n....#") == :short_cut
}

test "a long, bent cut of an irregular shape isn't obvious" {
  expect judge("###\n###\n..#\n..#") is none
}
