// The words that the commands print.
import ./cut { Cut }
import ./grading
import ./movement { Turn }
import ./picture
import ./shape { Shape }
import ./solver { Solutions }

pub fn of_solutions(shape: Shape, solutions: Solutions) -> Text {
  var report = "{verdict(solutions)}\n"
  if solutions.unique() is not none {
    report.add("Grade: {grade(grading.count_guesses(shape))}.\n")
  }

  for cut in solutions.cuts { report.add("\n{solution(shape, cut)}") }
  report
}

fn verdict(solutions: Solutions) -> Text {
  count = solutions.cuts.size
  if solutions.unique() is not none {
    "Unique solution. Every possible movement was checked."
  } else if not solutions.is_complete {
    "More than {count.with_noun("solution", "solutions")}. Raise --max to see others."
  } else if count == 0 {
    "No solution. Every possible movement was checked."
  } else {
    "{count.with_commas()} solutions. Every possible movement was checked."
  }
}

fn grade(guesses: Int) -> Text {
  "{grading.grade_for(guesses).name}, {guesses.with_noun("guess", "guesses")}"
}

fn solution(shape: Shape, cut: Cut) -> Text {
  "{picture.of_cut(shape, cut)}{instruction(cut.movement.turn)} so that A* lands on B*.\n"
}

table instruction(turn: Turn) -> Str {
  :unturned         => "Slide A"
  :clockwise        => "Give A a quarter turn clockwise, and slide it"
  :counterclockwise => "Give A a quarter turn counterclockwise, and slide it"
  :half_turn        => "Give A a half turn, and slide it"
  :left_to_right    => "Flip A from left to right, and slide it"
  :top_to_bottom    => "Flip A from top to bottom, and slide it"
  :falling_diagonal => "Flip A over the \\ diagonal, and slide it"
  :rising_diagonal  => "Flip A over the / diagonal, and slide it"
}
