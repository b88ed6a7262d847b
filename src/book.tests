import random
import ./grower
import ./helpers { drawings_of }
import ./maker
import ./model { Place }
import ./movement { Turn }
import ./report

// Returns why the model would refuse a shape, in the words that `book` prints.
fn reason_by_model(entry: Entry, earlier: [Entry], avoided: [Entry]) -> Text? {
  places = model.places_in(entry.shape.drawing())
  solutions = model.all_solutions(places)
  if solutions.is_empty() { return "no solution" }
  if solutions.size > 1 { return "several solutions" }
  if model.first_obvious_rule(places, solutions[0]) is some(rule) { return "obvious cut: {rule}" }
  if first_same(places, avoided) is some(place) { return "published at {place}" }
  if first_same(places, earlier) is some(place) { return "repeats {place}" }
  none
}

fn first_same(places: [Place], entries: [Entry]) -> Text? {
  entries
    .first_where(other => model.have_same_shape(places, model.places_in(other.shape.drawing())))
    .map(other => "{other.source}, line {other.line}")
}

// Puzzles, grown shapes that may not be, and some that are drawn by hand.
fn stock(edit rng: random.Rng) -> List<Shape> {
  var shapes = maker.make(1, [12], none, 16).map(puzzle => puzzle.shape)
  while shapes.size < 32 { shapes.push(grower.grow_shape(edit rng, 12) else continue) }
  drawn = [
    "###",
    "## ##",
    "#### .##.",
    "##... #..## ...#.",
    "### #.# ###",
    "#... #### ###. #### .##.",
    "#### .### ...#",
    "..#. ..## .### #### ##.# ##.. #...",
  ]

  shapes + drawn.map(rows => Shape.parse(rows.replace(" ", "\n")))
}

fn pick(edit rng: random.Rng, shapes: [Shape], source: Str, count: Int) -> List<Entry> {
  var entries = List<Entry>()
  for line in 1..=count {
    shape = shapes[rng.below(shapes.size)].turned(Turn.all[rng.below(8)])
    entries.push(Entry { shape, source, line })
  }

  entries
}

test "a book is accepted or refused just as the model says, whichever way up its shapes are" {
  var rng = random.new(1), outcomes = Set<Text>()
  shapes = stock(edit rng)
  for round in 0..200 {
    avoided = pick(edit rng, shapes, "old", round % 7)
    entries = pick(edit rng, shapes, "new", 1 + round % 5)
    var expected = List<Text>()
    for at, entry in entries {
      reason = reason_by_model(entry, entries[..at], avoided) else continue
      expected.push("new, line {at + 1}: {reason}")
      outcomes.add(reason.cut(',').0)
    }

    puzzles = compile(entries, avoided) catch refusal {
      expect not expected.is_empty()
      expect refusal.unfit.map(unfit => report.of_unfit(unfit)) == expected
      continue
    }

    outcomes.add("accepted")
    expect expected.is_empty()
    expect drawings_of(puzzles) == entries.map(entry => entry.shape.drawing())
  }

  expect outcomes.keys().sorted() == [
    "accepted",
    "no solution",
    "obvious cut: diagonal",
    "obvious cut: halving",
    "obvious cut: neck",
    "obvious cut: straight",
    "obvious cut: symmetric",
    "published at old",
    "repeats new",
    "several solutions",
  ]
}

test "sorting puts the fewest guesses first, and ties keep their order" {
  given = maker.make(1, [24], none, 100) + maker.make(1, [12], none, 10)
  var puzzles = copy given, expected = List<Text>()
  sort(edit puzzles)
  for guesses in Set.of(given.map(puzzle => puzzle.guesses)).keys().sorted() {
    for puzzle in given {
      if puzzle.guesses == guesses { expected.push(puzzle.shape.drawing()) }
    }
  }

  expect drawings_of(puzzles) == expected
}
