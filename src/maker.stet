// Makes puzzles, by growing shapes and keeping the good ones.
import random
import ./catalog { Catalog }
import ./grading { Grade }
import ./grower
import ./near_copy { are_near_copies }
import ./near_copy_rules
import ./puzzle { Puzzle, has_no_repeats, has_none_of }
import ./shape { Shape }

// Every cut of a smaller shape is obvious.
pub type SquareCount = Int where it >= 8 and it % 2 == 0

spec fn has_no_near_copies(puzzles: [Puzzle]) -> Bool {
  every one in puzzles {
    every other in puzzles { not near_copy_rules.are_near_copies(one, other) }
  }
}

spec fn is_as_asked(puzzle: Puzzle, size: Int, grade: Grade?) -> Bool {
  puzzle.shape.squares.size == size
    and puzzle.guesses == grading.count_guesses(puzzle.shape)
    and (grade is none or grade == grading.grade_for(puzzle.guesses))
    and grower.is_in_one_part(puzzle.shape)
    and grower.has_no_holes(puzzle.shape)
}

// Some requests can't be met, such as a hard puzzle of 8 squares. The search ends after this many
// tries in a row have given nothing new.
pub const patience = 5000

// The first size that fell short, and how many puzzles it had.
pub data GaveUp { size: Int, made: Int }

// Returns `count` puzzles for each size in turn, none of which is another one, a near copy of one
// or an avoided shape, even turned or flipped. With no grade, any will do.
pub fn make(
  seed: Int,
  sizes: [SquareCount],
  grade: Grade?,
  count: Int,
  avoided: [Shape] = [],
  max_misses: Int = patience,
) -> List<Puzzle> {
  claim if succeeds {
    result.size == sizes.size * max(count, 0)
      and every at, puzzle in result { is_as_asked(puzzle, sizes[at / count], grade) }
  }

  claim if succeeds { has_no_repeats(result) and has_none_of(result, avoided) }
  claim if succeeds { has_no_near_copies(result) }

  // The excluded shapes are the avoided ones, and then those of the puzzles so far.
  var excluded = Catalog.of(avoided), puzzles = List<Puzzle>()
  for done, size in sizes {
    invariant puzzles.size == done * max(count, 0)
    invariant identical(excluded.shapes, avoided + puzzles.map(puzzle => puzzle.shape))

    found = search(seed, size, grade, count, excluded, puzzles, max_misses)

    // Each search starts from the seed, so a size that's given again would find the same puzzles.
    spec earlier = excluded.shapes
    for at, puzzle in found {
      invariant identical(excluded.shapes, earlier + found[..at].map(each => each.shape))

      excluded.add(puzzle.shape)
    }

    puzzles.append(found)
  }

  puzzles
}

// Returns the seed's first `count` puzzles of one size that aren't excluded, and aren't near copies
// of any that the booklet has so far.
fn search(
  seed: Int,
  size: SquareCount,
  grade: Grade?,
  count: Int,
  excluded: Catalog,
  booklet: [Puzzle],
  max_misses: Int,
) -> List<Puzzle> {
  claim if succeeds {
    result.size == max(count, 0) and every puzzle in result { is_as_asked(puzzle, size, grade) }
  }

  claim if succeeds {
    has_no_repeats(result) and has_none_of(result, excluded.shapes)
  }

  claim if succeeds {
    every puzzle in result {
      every earlier in booklet { not near_copy_rules.are_near_copies(puzzle, earlier) }
    }
  }

  var rng = random.new(seed), puzzles = List<Puzzle>(), tried = Catalog(), misses = 0
  while puzzles.size < count {
    invariant every puzzle in puzzles {
      any known in tried.shapes { identical(known, puzzle.shape) }
    }

    if misses == max_misses { fail GaveUp { size, made: puzzles.size } }
    misses += 1

    shape = grower.grow_shape(edit rng, size) else continue
    if tried.has(shape) { continue }
    tried.add(shape)

    // It's solved from scratch, since it may have other cuts than the one that it grew from.
    puzzle = Puzzle.of(shape, grade) else continue

    // A puzzle that's left out here counts as found, so that a long list or booklet never ends the
    // search early.
    misses = 0
    if excluded.has(shape) or booklet.any(earlier => are_near_copies(puzzle, earlier)) { continue }
    puzzles.push(puzzle)
  }

  puzzles
}
