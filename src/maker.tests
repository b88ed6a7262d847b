import ./helpers { drawings_of, piece_of, pieces_of }
import ./model { Place }
import ./movement { Turn }

test "by the model, each puzzle is new and has one solution, which isn't obvious" {
  size = each(12, 14, 16)
  var earlier = List<List<Place>>()
  for puzzle in make(each(1, 2), [size], none, 25) {
    places = model.places_in(puzzle.shape.drawing())
    first = piece_of(puzzle.cut)
    expect places.size == size and model.is_in_one_piece(places)
    expect model.all_solutions(places) == [first]
    expect not model.is_obvious(places, first)
    expect not earlier.any(other => model.have_same_shape(other, places))
    earlier.push(places)
  }

  expect earlier.size == 25
}

test "by the model, a puzzle of ordinary size is solid and new, and its cut isn't obvious" {
  (size, count) = each((18, 60), (24, 100), (30, 60), (50, 20), (100, 4))
  puzzles = make(3, [size], none, count)
  expect puzzles.size == count

  var earlier = Set<List<Place>>()
  for puzzle in puzzles {
    places = model.places_in(puzzle.shape.drawing())
    first = piece_of(puzzle.cut)
    expect places.size == size and model.is_in_one_piece(places) and not model.has_hole(places)
    expect model.are_twins(first, places.filter(place => not first.has(place)))
    expect not model.is_obvious(places, first)
    expect not earlier.has(places)
    earlier.extend(model.layouts(places))
  }
}

test "by the model, a puzzle of the default size has one solution" {
  for puzzle in make(4, [24], each(Grade.all), 5) {
    places = model.places_in(puzzle.shape.drawing())
    expect model.solutions_by_growing(places) == [piece_of(puzzle.cut)]
  }
}

test "each grade can be asked for" {
  grade = each(Grade.all)
  puzzles = make(1, [each(20, 24, 40)], grade, 3)
  expect puzzles.size == 3
  expect puzzles.all(puzzle => grading.grade_for(grading.count_guesses(puzzle.shape)) == grade)
}

test "asking for a grade drops the puzzles of other grades, and no others" {
  (size, grade) = (each(24, 36), each(Grade.all))
  expected = make(1, [size], none, 100).filter(puzzle => grading.grade_for(puzzle.guesses) == grade)
  expect not expected.is_empty()
  expect drawings_of(make(1, [size], grade, expected.size)) == drawings_of(expected)
}

test "a seed repeats its puzzles, and another seed doesn't" {
  drawings = [7, 7, 8].map(seed => drawings_of(make(seed, [24], none, 2)))
  expect drawings[0] == drawings[1] and drawings[0] != drawings[2]
}

test "a request that can't be met gives up" {
  expect make(1, [8], :hard, 1) fails GaveUp { size: 8, made: 0 }
  expect make(1, [8], none, 1000) fails GaveUp { .. }
}

// Goes through the shapes that a seed grows, and returns each one that the model takes for a new
// puzzle, with the number of tries since the one before.
fn puzzles_by_model(seed: Int, size: Int, count: Int) -> List<(Text, Int)> {
  var rng = random.new(seed), seen = Set<List<Place>>(), found = List<(Text, Int)>(), tries = 0
  while found.size < count {
    tries += 1
    drawing = (grower.grow_shape(edit rng, size) else continue).drawing()
    places = model.places_in(drawing)
    if seen.has(places) { continue }
    seen.extend(model.layouts(places))
    if model.solutions_by_growing(places) is [first] and not model.is_obvious(places, first) {
      found.push((drawing, tries))
      tries = 0
    }
  }

  found
}

test "every good shape is kept, and only misses in a row end the search" {
  (seed, size) = each((1, 12), (2, 12), (3, 16))
  expected = puzzles_by_model(seed, size, 20)
  waits = expected.map(((_, tries)) => tries)
  longest = waits.max() else panic("it found some")
  expect waits.sum() > longest
  expect drawings_of(make(seed, [size], none, 20, max_misses: longest))
    == expected.map(((drawing, _)) => drawing)

  // With one try too few for some puzzle, it stops at the first that takes so long.
  for wait in Set.of(waits) {
    made = make(seed, [size], none, 20, max_misses: wait - 1).size catch gave_up { gave_up.made }
    expect made == waits.find_where(tries => tries >= wait)
  }
}

test "a list takes out just its puzzles, and the search ends at the same try as without it" {
  (seed, size) = each((1, 12), (3, 16))
  expected = puzzles_by_model(seed, size, 20)
  waits = expected.map(((_, tries)) => tries)

  // Of the seed's puzzles, the list has two in three, turned in every way. It also has all of the
  // other shapes that the seed grows on the way, which are still misses.
  unlisted = [2, 5, 8, 11, 14, 17, 19]
  kept = unlisted.map(number => expected[number].0)
  kept_layouts = Set.of(kept.flat_map(drawing => model.layouts(model.places_in(drawing))))
  var rng = random.new(seed), avoided = List<Shape>()
  for tries in 0..waits.sum() {
    shape = grower.grow_shape(edit rng, size) else continue
    if not kept_layouts.has(model.places_in(shape.drawing())) {
      avoided.push(shape.turned(Turn.all[tries % 8]))
    }
  }

  longest = waits.max() else panic("it found some")
  expect drawings_of(make(seed, [size], none, kept.size, avoided, longest)) == kept

  for wait in Set.of(waits) {
    reached = waits.find_where(tries => tries >= wait) else panic("it's one of them")
    made = make(seed, [size], none, kept.size, avoided, wait - 1).size catch gave_up {
      gave_up.made
    }

    expect made == unlisted.count(number => number < reached)
  }
}

test "a listed puzzle of another grade is still a miss" {
  others = make(1, [20], none, 100)
    .map(puzzle => puzzle.shape)
    .filter(shape => grading.grade_for(grading.count_guesses(shape)) != :hard)
  for max_misses in [20, 50, 100, 200] {
    without = make(1, [20], :hard, 5, [], max_misses).size catch gave_up { gave_up.made }
    expect without
      == (make(1, [20], :hard, 5, others, max_misses).size catch gave_up { gave_up.made })
  }
}

test "a search may take over 5,000 tries in all" {
  expected = puzzles_by_model(7, 12, 25)
  expect expected.sum(((_, tries)) => tries) > 5000
  expect drawings_of(make(7, [12], none, 25)) == expected.map(((drawing, _)) => drawing)
}

test "giving up says how many were found: two of 8 squares, and none of 10" {
  expect make(1, [8], none, 4) fails GaveUp { size: 8, made: 2 }
  expect make(1, [10], none, 1) fails GaveUp { size: 10, made: 0 }
}

test "each size brings the puzzles that it gives alone, less near copies, in the order given" {
  sizes: List<SquareCount> = each([20, 24, 30], [30, 20, 24], [24, 22])
  (seed, count) = each((7, 1), (-5, 3))
  grade: Grade? = each(none, :medium)
  avoided = make(seed, [24], grade, each(0, 2)).map(puzzle => puzzle.shape.turned(:clockwise))
  expect drawings_of(make(seed, sizes, grade, count, avoided))
    == booklet_by_model(seed, sizes, grade, count, avoided)
}

test "by the model, a size that's given again carries on with the seed's next puzzles" {
  seed = each(1, 2)
  small = puzzles_by_model(seed, 12, 9).map(((drawing, _)) => drawing)
  large = puzzles_by_model(seed, 18, 3).map(((drawing, _)) => drawing)
  expect drawings_of(make(seed, [12, 12, 18, 12], none, 3)) == small[..6] + large + small[6..]

  // These sizes are close enough to have near copies.
  expect drawings_of(make(seed, [12, 12, 16, 12], none, 3))
    == booklet_by_model(seed, [12, 12, 16, 12], none, 3)
}

// Takes each size's puzzles from a run of that size alone, and passes over any that the booklet
// already has, or that the model calls a near copy of one that it has.
fn booklet_by_model(
  seed: Int,
  sizes: [SquareCount],
  grade: Grade?,
  count: Int,
  avoided: [Shape] = [],
) -> List<Text> {
  var booklet = List<Puzzle>()
  for done, size in sizes {
    var taken = 0
    while booklet.size < (done + 1) * count {
      missing = (done + 1) * count - booklet.size
      for next in make(seed, [size], grade, taken + missing, avoided)[taken..] {
        pieces = pieces_of(next)
        is_new = booklet
          .map(puzzle => pieces_of(puzzle))
          .all(earlier => earlier != pieces and not model.are_near_copies(earlier, pieces))
        if is_new { booklet.push(next) }
      }

      taken += missing
    }
  }

  drawings_of(booklet)
}

test "a booklet leaves out just the model's near copies, whatever its sizes" {
  var rng = random.new(each(1, 2, 3)), changed = 0
  for seed in 0..10 {
    // These come in any order, may repeat, and are often close enough to have near copies.
    sizes = List.filled_by(rng.between(2, 4), _ => SquareCount(2 * rng.between(8, 14)))
    expected = booklet_by_model(seed, sizes, none, 4)
    expect drawings_of(make(seed, sizes, none, 4)) == expected

    alone = sizes.flat_map(size => drawings_of(make(seed, [size], none, 4)))
    if alone.any(drawing => not expected.has(drawing)) { changed += 1 }
  }

  expect changed > 0
}

test "a near copy counts as found, so the search ends at the same try as without it" {
  booklet = make(1, [14], none, 60)
  earlier = booklet.map(puzzle => pieces_of(puzzle))
  waits = puzzles_by_model(1, 16, 30).map(((_, tries)) => tries)
  are_kept = make(1, [16], none, 30)
    .map(puzzle => not earlier.any(other => model.are_near_copies(other, pieces_of(puzzle))))
  count = are_kept.count(is_kept => is_kept)
  expect 0 < count < 20

  for wait in Set.of(waits) {
    reached = waits.find_where(tries => tries >= wait) else panic("it's one of them")
    made = search(1, 16, none, count, Catalog(), booklet, wait - 1).size catch gave_up {
      gave_up.made
    }

    expect made == are_kept[..reached].count(is_kept => is_kept)
  }
}

test "giving up is about the first size that falls short, and counts only its puzzles" {
  expect make(1, [16, 8, 10], none, 4) fails GaveUp { size: 8, made: 2 }
  expect make(1, [10, 8, 16], none, 4) fails GaveUp { size: 10, made: 0 }
  expect make(1, [12, 18, 12], none, 20) fails GaveUp { size: 12, made: 5 }
  expect make(1, [8, 16, 8], none, 2) fails GaveUp { size: 8, made: 0 }
}
