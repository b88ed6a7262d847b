// Puts solutions, booklets, unfit shapes and a search that gave up into words. Hints are worded in
// hints.stet, and what's wrong with a command's input in main.stet.
import ./book { Unfit }
import ./cut { Cut }
import ./grading
import ./hints
import ./movement { Turn }
import ./picture
import ./puzzle { Puzzle }
import ./shape { Shape }
import ./solver { Solutions }

pub fn of_solutions(shape: Shape, solutions: Solutions) -> Text {
  var report = "{verdict(solutions)}\n"
  if solutions.unique() is not none {
    report.add("Grade: {grade(grading.count_guesses(shape))}.\n")
  }

  for cut in solutions.cuts { report.add("\n{solution(shape, cut)}") }
  report
}

// All of the puzzles come first, then the hints and then the solutions, so that nothing is spoiled.
// There's no seed if the shapes were chosen.
pub fn booklet(seed: Int?, puzzles: [Puzzle]) -> Text {
  var problems = "", help = "", answers = ""
  for index, puzzle in puzzles {
    title = "Puzzle {index + 1}"
    problems.add("\n{title}: unique, {grade(puzzle.guesses)}\n{picture.of_shape(puzzle.shape)}")
    help.add("\n{title}\n{hints.up_to(hints.last_level, puzzle.shape, puzzle.cut)}")
    answers.add("\n{title}\n{solution(puzzle.shape, puzzle.cut)}")
  }

  rules = "Cut each shape into two connected pieces that match. A piece may be turned or flipped."
  heading = if seed is some(number) { "PUZZLES (seed {number})" } else { "PUZZLES" }
  "{heading}\n{rules}\n{problems}\nHINTS\n{help}\nSOLUTIONS\n{answers}"
}

// Only the shapes, in the form that the other commands read. A blank line follows even the last, so
// that appending runs to one file never joins two shapes.
pub fn drawings(puzzles: [Puzzle]) -> Text {
  puzzles.map(puzzle => "{puzzle.shape.drawing()}\n").join("")
}

// There's no size if only one was asked for.
pub fn of_giving_up(found: Int, wanted: Int, size: Int?, seed: Int, misses: Int) -> Text {
  of_size = if size is some(squares) { " of {squares} squares" } else { "" }
  progress = "found {found} of {wanted.with_noun("puzzle", "puzzles")}{of_size} with seed {seed}"
  "{progress}, then none in {misses} tries: try another size, grade or count"
}

pub fn of_unfit(unfit: Unfit) -> Text {
  reason = match unfit.reason {
    :flawed(:no_solution) => "no solution"
    :flawed(:several_solutions) => "several solutions"
    :flawed(:obvious_cut(giveaway)) => "obvious cut: {giveaway.name}"
    :published(first) => "published at {first.place()}"
    :repeats(first) => "repeats {first.place()}"
  }

  "{unfit.entry.place()}: {reason}"
}

fn verdict(solutions: Solutions) -> Text {
  count = solutions.cuts.size
  if solutions.unique() is not none {
    "Unique solution. Every possible movement was checked."
  } else if not solutions.is_complete {
    "More than {count.with_noun("solution", "solutions")}. Raise --max to see others."
  } else if count == 0 {
    "No solution. Every possible movement was checked."
  } else {
    "{count.with_commas()} solutions. Every possible movement was checked."
  }
}

fn grade(guesses: Int) -> Text {
  "{grading.grade_for(guesses).name}, {guesses.with_noun("guess", "guesses")}"
}

fn solution(shape: Shape, cut: Cut) -> Text {
  "{picture.of_cut(shape, cut)}{instruction(cut.movement.turn)} so that A* lands on B*.\n"
}

table instruction(turn: Turn) -> Str {
  :unturned         => "Slide A"
  :clockwise        => "Give A a quarter turn clockwise, and slide it"
  :counterclockwise => "Give A a quarter turn counterclockwise, and slide it"
  :half_turn        => "Give A a half turn, and slide it"
  :left_to_right    => "Flip A from left to right, and slide it"
  :top_to_bottom    => "Flip A from top to bottom, and slide it"
  :falling_diagonal => "Flip A over the \\ diagonal, and slide it"
  :rising_diagonal  => "Flip A over the / diagonal, and slide it"
}
