import random
import ./grower
import ./helpers { piece_of }
import ./model
import ./piece { Piece }
import ./solver

// Judges the only cut of a shape, which has to be the same however the shape is turned.
fn judge(drawing: Str) -> Giveaway? {
  shape = Shape.parse(drawing).turned(each(Turn.all))
  giveaway(shape, solver.solve(shape, 1).unique() else panic("it should have one solution"))
}

test "a mirror gives the cut away" { expect judge("####\n.##.") == :symmetric }

test "a half turn gives the cut away" { expect judge("###..\n..###") == :symmetric }

test "a straight cut is obvious, however long" {
  expect judge("#.....\n#####.\n.#####\n.#....") == :straight
}

test "a straight cut with a small jog is obvious" {
  expect judge("##.\n".repeat(7) + ".##") == :straight
}

test "a bent cut through a narrow neck is obvious" {
  expect judge("#####\n.#.##\n....#\n....#") == :neck
}

test "pieces that don't touch have a neck, unless the shape is symmetric" {
  expect judge("##...\n#..##\n...#.") == :neck
  expect judge("##\n#\n.\n##\n#") == :neck
  expect judge("##.##") == :symmetric
}

test "a long, bent cut of an irregular shape isn't obvious" {
  expect judge("###\n###\n..#\n..#") is none
}

test "of 24 squares, a cut of 4 edges is a neck and one of 5 isn't" {
  expect judge("#####\n.#####\n..####\n...#####\n..#####") == :neck
  expect judge("....#\n...###\n...####\n..#######\n.######\n###") is none
}

test "a cut of 6 edges is a neck of 38 squares, but not of exactly 36" {
  expect judge("..###\n#######\n.########\n.#######\n.###.###\n.#.#.###\n.....#.#") == :neck
  expect judge(".....##\n.#.######\n.#######\n########\n#######\n.###..#\n.#") is none
}

test "5 edges of 7 on one line are straight, but exactly two thirds aren't" {
  expect judge("##\n##\n######\n######\n####\n" + "...#\n".repeat(4)) == :straight
  expect judge("##\n########\n########\n##....##\n......##") is none
}

test "halving every row gives the cut away, even across gaps" {
  expect judge(".####\n..####\n.####\n.####\n####\n####") == :halving
  expect judge("..#..#\n.######\n.######\n######\n######\n#.##.#") == :halving
}

test "halving 5 rows of 7 is obvious, but 4 columns of 6 aren't" {
  expect judge(".##\n.####\n.####\n####\n.####\n.####\n...##") == :halving
  expect judge("....##\n.#.##\n####\n####\n.####\n..####\n..##\n..#") is none
}

test "a staircase is obvious, slanting either way, but not with one edge elsewhere" {
  expect judge("...#\n#####\n#####\n######\n#####\n.####\n.####") == :diagonal
  expect judge("...#\n...#\n..##\n.#####\n######\n#####\n####") is none
}

test "a row is halved if it reads like AABB or BBAA" {
  domino = Shape.parse("##")
  cut = solver.solve(domino, 1).unique() else panic("a domino has one solution")
  rows = ["AB", "BA", "AABB", "BBBAAA", "", "A", "AA", "AAB", "ABB", "AAAB", "ABBA", "ABAB"]
  halved = rows.filter(row => {
    is_halved(row.bytes.map(letter => Square { row: 0, column: Int(letter == 'B') }), cut)
  })

  expect halved == ["AB", "BA", "AABB", "BBBAAA"]
}

test "the model finds the same cuts obvious, at ordinary sizes" {
  size = each(16, 24, 36, 50)
  var rng = random.new(1), necks = 0, narrowly_kept = 0
  for _ in 0..600 {
    shape = grower.grow_shape(edit rng, size) else continue
    cut = solver.solve(shape, 1).unique() else continue
    places = model.places_in(shape.drawing())
    first = piece_of(cut)
    verdict = giveaway(shape, cut)
    expect (verdict is not none) == model.is_obvious(places, first)

    length = model.seam(places, first).size
    if verdict == :neck and (length + 1).pow(2) >= size { necks += 1 }
    if verdict is none and (length - 1).pow(2) < size { narrowly_kept += 1 }
  }

  // Cuts were tried on both sides of the neck's limit.
  expect necks > 0 and narrowly_kept > 0
}

test "a cut is judged as the model judges it, any way up, and whichever piece is A" {
  var rng = random.new(2), just_over = 0, at_limit = 0, one_edge_off = 0
  for size in [14, 24, 30].flat_map(size => List.filled(500, size)) {
    grown = grower.grow_shape(edit rng, size) else continue
    cut = solver.solve(grown, 1).unique() else continue
    places = model.places_in(grown.drawing())
    first = piece_of(cut)
    expected = model.is_obvious(places, first)
    for turn in Turn.all {
      shape = grown.turned(turn)
      turned = solver.solve(shape, 1).unique() else panic("turning keeps the one solution")
      expect (giveaway(shape, turned) is not none) == expected
      expect (giveaway(shape, exchanged(shape, turned)) is not none) == expected
    }

    for (halved, all) in [model.halved_rows(places, first), model.halved_columns(places, first)] {
      if 3 * (halved - 1) <= 2 * all < 3 * halved { just_over += 1 }
      if 3 * halved == 2 * all and not expected { at_limit += 1 }
    }

    if model.fewest_off_staircase(model.seam(places, first)) == 1 and not expected {
      one_edge_off += 1
    }
  }

  // Cuts were tried on both sides of the limit for halved rows and columns, and some were kept
  // that are only one edge from a staircase.
  expect just_over > 0 and at_limit > 0 and one_edge_off > 0
}

// Returns the same cut, with piece B as piece A.
fn exchanged(shape: Shape, cut: Cut) -> Cut {
  var twin = Piece(cut.movement.apply(shape.anchor()))
  for square in cut.piece.squares { _ = twin.attach(cut.movement.apply(square)) }
  Cut.of(shape, twin, cut.movement.reverse()) else panic("the twin divides the shape too")
}
