// What a puzzle is: a shape with exactly one cut, which isn't obvious.
import ./catalog { are_same }
import ./cut { Cut, is_solution }
import ./cut_set { have_same_squares }
import ./grading { Grade }
import ./grid { Square }
import ./movement { Movement }
import ./obvious { Giveaway }
import ./obvious_rules { is_obvious }
import ./shape { Shape }
import ./solver

pub type Puzzle { pub readonly shape: Shape, pub readonly cut: Cut, pub readonly guesses: Int }
  claim solver.is_only_solution(@shape, @cut)
  claim not is_obvious(@shape, @cut)

// Why a shape isn't a puzzle.
pub type Flaw = no_solution | several_solutions | obvious_cut(Giveaway)

pub spec fn Flaw.is_true_of(self, shape: Shape) -> Bool {
  match self {
    :no_solution => every movement: Movement {
      every piece: List<Square> { not is_solution(shape, piece, movement) }
    }
    :several_solutions => any one: Cut {
      any other: Cut {
        one.solves(shape)
          and other.solves(shape)
          and not have_same_squares(one.squares(), other.squares())
      }
    }
    :obvious_cut(_) => any cut: Cut {
      solver.is_only_solution(shape, cut) and is_obvious(shape, cut)
    }
  }
}

// Returns the shape's only cut, if it isn't obvious. Otherwise it fails with the first flaw.
pub fn fair_cut(shape: Shape) -> Cut {
  claim if succeeds {
    solver.is_only_solution(shape, result) and not is_obvious(shape, result)
  }

  claim if fails Flaw(flaw) { flaw.is_true_of(shape) }

  solutions = solver.solve(shape, 1)
  if solutions.cuts.is_empty() { fail Flaw.no_solution }
  cut = solutions.unique() else fail Flaw.several_solutions
  if obvious.giveaway(shape, cut) is some(giveaway) { fail Flaw.obvious_cut(giveaway) }
  cut
}

pub fn Puzzle.new(shape: Shape, cut: Cut) -> Puzzle {
  proved require solver.is_only_solution(shape, cut) and not is_obvious(shape, cut)
  claim identical(result.shape, shape) and result.guesses == grading.count_guesses(shape)

  Puzzle { shape, cut, guesses: grading.count_guesses(shape) }
}

// Returns none unless the shape has exactly one cut, which isn't obvious, and has the grade if one
// is given.
pub fn Puzzle.of(shape: Shape, grade: Grade? = none) -> Puzzle? {
  claim if result is some(puzzle) {
    identical(puzzle.shape, shape)
      and puzzle.guesses == grading.count_guesses(shape)
      and (grade is none or grade == grading.grade_for(puzzle.guesses))
  }

  cut = fair_cut(shape) catch _ { return none }

  // Most large shapes are far too hard, which shows long before the count would end.
  if grade is some(wanted) and grading.is_harder_than(shape, wanted) { return none }

  puzzle = Puzzle(shape, cut)
  if grade is some(wanted) and grading.grade_for(puzzle.guesses) != wanted { return none }
  puzzle
}

pub spec fn has_no_repeats(puzzles: [Puzzle]) -> Bool {
  every j in 0..puzzles.size {
    every i in 0..j { not are_same(puzzles[j].shape, puzzles[i].shape) }
  }
}

pub spec fn has_none_of(puzzles: [Puzzle], shapes: [Shape]) -> Bool {
  every puzzle in puzzles {
    every shape in shapes { not are_same(puzzle.shape, shape) }
  }
}
