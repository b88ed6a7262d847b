// Makes puzzles, by growing shapes and keeping the good ones.
import random
import ./catalog { Catalog, are_same }
import ./cut { Cut, is_solution }
import ./cut_set { have_same_squares }
import ./grading { Grade }
import ./grid { Square }
import ./grower
import ./movement { Movement }
import ./near_copy { are_near_copies, is_near_copy }
import ./obvious { Giveaway }
import ./shape { Shape }
import ./solver

// Every cut of a smaller shape is obvious.
pub type SquareCount = Int where it >= 8 and it % 2 == 0

pub type Puzzle { pub readonly shape: Shape, pub readonly cut: Cut, pub readonly guesses: Int }
  claim solver.is_only_solution(@shape, @cut)
  claim not obvious.is_obvious(@shape, @cut)

// Why a shape isn't a puzzle.
pub type Flaw = no_solution | several_solutions | obvious_cut(Giveaway)

pub spec fn Flaw.is_true_of(self, shape: Shape) -> Bool {
  match self {
    :no_solution => every movement: Movement {
      every piece: List<Square> { not is_solution(shape, piece, movement) }
    }
    :several_solutions => any one: Cut {
      any other: Cut {
        one.solves(shape)
          and other.solves(shape)
          and not have_same_squares(one.squares(), other.squares())
      }
    }
    :obvious_cut(_) => any cut: Cut {
      solver.is_only_solution(shape, cut) and obvious.is_obvious(shape, cut)
    }
  }
}

// Returns the shape's only cut, if it isn't obvious. Otherwise it fails with the first flaw.
pub fn fair_cut(shape: Shape) -> Cut {
  claim if succeeds {
    solver.is_only_solution(shape, result) and not obvious.is_obvious(shape, result)
  }

  claim if fails Flaw(flaw) { flaw.is_true_of(shape) }

  solutions = solver.solve(shape, 1)
  if solutions.cuts.is_empty() { fail Flaw.no_solution }
  cut = solutions.unique() else fail Flaw.several_solutions
  if obvious.giveaway(shape, cut) is some(giveaway) { fail Flaw.obvious_cut(giveaway) }
  cut
}

pub fn Puzzle.new(shape: Shape, cut: Cut) -> Puzzle {
  proved require solver.is_only_solution(shape, cut) and not obvious.is_obvious(shape, cut)
  claim identical(result.shape, shape) and result.guesses == grading.count_guesses(shape)

  Puzzle { shape, cut, guesses: grading.count_guesses(shape) }
}

// Returns none unless the shape has exactly one cut, which isn't obvious, and has the grade if one
// is given. The shape is solved from scratch, since it may have other cuts than the one that it was
// grown from.
fn Puzzle.of(shape: Shape, grade: Grade? = none) -> Puzzle? {
  claim if result is some(puzzle) {
    identical(puzzle.shape, shape)
      and puzzle.guesses == grading.count_guesses(shape)
      and (grade is none or grade == grading.grade_for(puzzle.guesses))
  }

  cut = fair_cut(shape) catch _ { return none }

  // Most large shapes are far too hard, which shows long before the count would end.
  if grade is some(wanted) and grading.is_harder_than(shape, wanted) { return none }

  puzzle = Puzzle(shape, cut)
  if grade is some(wanted) and grading.grade_for(puzzle.guesses) != wanted { return none }
  puzzle
}

pub spec fn has_no_repeats(puzzles: [Puzzle]) -> Bool {
  every j in 0..puzzles.size {
    every i in 0..j { not are_same(puzzles[j].shape, puzzles[i].shape) }
  }
}

spec fn has_no_near_copies(puzzles: [Puzzle]) -> Bool {
  every one in puzzles {
    every other in puzzles { not are_near_copies(one, other) }
  }
}

pub spec fn are_unlisted(puzzles: [Puzzle], avoided: [Shape]) -> Bool {
  every puzzle in puzzles {
    every listed in avoided { not are_same(puzzle.shape, listed) }
  }
}

spec fn Puzzle.is_as_asked(self, size: Int, grade: Grade?) -> Bool {
  @shape.squares.size == size
    and @guesses == grading.count_guesses(@shape)
    and (grade is none or grade == grading.grade_for(@guesses))
    and grower.is_in_one_part(@shape)
    and grower.has_no_holes(@shape)
}

// Some requests can't be met, such as a hard puzzle of 8 squares. The search ends after this many
// tries in a row have given nothing new.
pub const patience = 5000

// The first size that fell short, and how many puzzles it had.
pub data GaveUp { size: Int, made: Int }

// Returns `count` puzzles for each size in turn, none of which is another one, a near copy of one
// or an avoided shape, even turned or flipped. With no grade, any will do.
pub fn make(
  seed: Int,
  sizes: [SquareCount],
  grade: Grade?,
  count: Int,
  avoided: [Shape] = [],
  max_misses: Int = patience,
) -> List<Puzzle> {
  // They're what was asked for.
  claim if succeeds {
    result.size == sizes.size * max(count, 0) and every at, puzzle in result {
      puzzle.shape.squares.size == sizes[at / count]
        and puzzle.guesses == grading.count_guesses(puzzle.shape)
        and (grade is none or grade == grading.grade_for(puzzle.guesses))
    }
  }

  claim if succeeds {
    every puzzle in result {
      grower.is_in_one_part(puzzle.shape) and grower.has_no_holes(puzzle.shape)
    }
  }

  claim if succeeds { has_no_repeats(result) and are_unlisted(result, avoided) }
  claim if succeeds { has_no_near_copies(result) }

  var listed = Catalog.of(avoided), puzzles = List<Puzzle>()
  for done, size in sizes {
    invariant puzzles.size == done * max(count, 0)
    invariant identical(listed.shapes, avoided + puzzles.map(puzzle => puzzle.shape))

    found = search(seed, size, grade, count, listed, puzzles, max_misses)

    // Each search starts from the seed, so a size that's given again would find the same puzzles.
    spec earlier = listed.shapes
    for at, puzzle in found {
      invariant identical(listed.shapes, earlier + found[..at].map(each => each.shape))

      listed.add(puzzle.shape)
    }

    puzzles.append(found)
  }

  puzzles
}

// Returns the seed's first `count` puzzles of one size that aren't listed, and aren't near copies
// of any that the booklet has so far.
fn search(
  seed: Int,
  size: SquareCount,
  grade: Grade?,
  count: Int,
  listed: Catalog,
  booklet: [Puzzle],
  max_misses: Int,
) -> List<Puzzle> {
  claim if succeeds {
    result.size == max(count, 0) and every puzzle in result { puzzle.is_as_asked(size, grade) }
  }

  claim if succeeds {
    has_no_repeats(result) and are_unlisted(result, listed.shapes)
  }

  claim if succeeds {
    every puzzle in result {
      every earlier in booklet { not are_near_copies(puzzle, earlier) }
    }
  }

  var rng = random.new(seed), puzzles = List<Puzzle>(), tried = Catalog(), misses = 0
  while puzzles.size < count {
    invariant every puzzle in puzzles {
      any known in tried.shapes { identical(known, puzzle.shape) }
    }

    if misses == max_misses { fail GaveUp { size, made: puzzles.size } }
    misses += 1

    shape = grower.grow_shape(edit rng, size) else continue
    if tried.has(shape) { continue }
    tried.add(shape)
    puzzle = Puzzle.of(shape, grade) else continue

    // A puzzle that's left out here counts as found, so that a long list or booklet never ends the
    // search early.
    misses = 0
    if listed.has(shape) or booklet.any(earlier => is_near_copy(puzzle, earlier)) { continue }
    puzzles.push(puzzle)
  }

  puzzles
}
