// Makes puzzles, by growing shapes and keeping the good ones.
import random
import ./catalog { Catalog, are_same }
import ./cut { Cut }
import ./grading { Grade }
import ./grower
import ./obvious
import ./shape { Shape }
import ./solver

// Every cut of a smaller shape is obvious.
pub type SquareCount = Int where it >= 8 and it % 2 == 0, "must be an even number, at least 8"

pub type Puzzle { pub readonly shape: Shape, pub readonly cut: Cut, pub readonly guesses: Int }
  claim solver.is_only_solution(@shape, @cut)
  claim not obvious.is_obvious(@shape, @cut)

// Returns none unless the shape has exactly one cut, which isn't obvious, and has the grade if one
// is given. The shape is solved from scratch, since it may have other cuts than the one that it was
// grown from.
fn Puzzle.of(shape: Shape, grade: Grade? = none) -> Puzzle? {
  claim if result is some(puzzle) {
    identical(puzzle.shape, shape)
      and puzzle.guesses == grading.count_guesses(shape)
      and (grade is none or grade == grading.grade_for(puzzle.guesses))
  }

  cut = try solver.solve(shape, 1).unique()
  if obvious.giveaway(shape, cut) is not none { return none }

  // Most large shapes are far too hard, which shows long before the count would end.
  if grade is some(wanted) and grading.is_harder_than(shape, wanted) { return none }

  guesses = grading.count_guesses(shape)
  if grade is some(wanted) and grading.grade_for(guesses) != wanted { return none }
  Puzzle { shape, cut, guesses }
}

pub spec fn has_no_repeats(puzzles: [Puzzle]) -> Bool {
  every j in 0..puzzles.size {
    every i in 0..j { not are_same(puzzles[j].shape, puzzles[i].shape) }
  }
}

pub spec fn are_unlisted(puzzles: [Puzzle], avoided: [Shape]) -> Bool {
  every puzzle in puzzles {
    every listed in avoided { not are_same(puzzle.shape, listed) }
  }
}

// Some requests can't be met, such as a hard puzzle of 8 squares. The search ends after this many
// tries in a row have given nothing new.
pub const patience = 5000

pub data GaveUp { made: Int }

// Returns `count` puzzles, none of which is another one or an avoided shape, even turned or
// flipped. With no grade, any will do.
pub fn make(
  seed: Int,
  size: SquareCount,
  grade: Grade?,
  count: Int,
  avoided: [Shape] = [],
  max_misses: Int = patience,
) -> List<Puzzle> {
  // They're what was asked for.
  claim if succeeds {
    result.size == max(count, 0) and every puzzle in result {
      puzzle.shape.squares.size == size
        and puzzle.guesses == grading.count_guesses(puzzle.shape)
        and (grade is none or grade == grading.grade_for(puzzle.guesses))
    }
  }

  claim if succeeds {
    every puzzle in result {
      grower.is_in_one_part(puzzle.shape) and grower.has_no_holes(puzzle.shape)
    }
  }

  claim if succeeds { has_no_repeats(result) and are_unlisted(result, avoided) }

  listed = Catalog.of(avoided)
  var rng = random.new(seed), puzzles = List<Puzzle>(), tried = Catalog(), misses = 0
  while puzzles.size < count {
    if misses == max_misses { fail GaveUp { made: puzzles.size } }
    misses += 1

    shape = grower.grow_shape(edit rng, size) else continue
    if tried.has(shape) { continue }
    tried.add(shape)
    puzzle = Puzzle.of(shape, grade) else continue

    // A listed puzzle counts as found, so that a long list never ends the search early.
    misses = 0
    if not listed.has(shape) { puzzles.push(puzzle) }
  }

  puzzles
}
