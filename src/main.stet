// The command line. Only this module reads input or prints.
import cli
import io
import system
import ./report
import ./shape { Shape }
import ./solver

// Makes and solves puzzles in which a shape is cut into two identical, connected pieces.
// Draw a shape with # for each square, and a period or a space for each gap.
type Command =
  | solve(file: cli.FileOrDash?, SolveOptions)  // solve the shape in a file, or on standard input

data SolveOptions {
  max: solver.Limit = 10,  // the most solutions to show
}

Command is cli.Cli
SolveOptions is cli.Cli { max as "--max N" }

// Why a command ended without its answer.
type Failure { exit_code: u8, message: Text }

fn bad_input(message: Str) -> Failure { Failure { exit_code: 2, message } }

fn read_shape(file: cli.FileOrDash?) -> Shape {
  drawing = io.reader_or_stdin(file?.path()).read_all() catch error { fail bad_input("{error}") }
  Shape.parse(drawing.utf8_lossy()) catch error {
    fail bad_input(match error {
      :no_squares => "the drawing has no squares: write # for each one"
      :unknown_symbol(line, column) =>
        "line {line}, column {column}: expected # for a square, or a period or a space for a gap"
    })
  }
}

fn print(text: Str) {
  io.with_stdout(add => add(text)) catch error {
    fail Failure { exit_code: 3, message: "the output is incomplete: {error}" }
  }
}

// Returns the exit code, which is 1 if the shape can't be cut.
fn solve(shape: Shape, options: SolveOptions) -> u8 {
  solutions = solver.solve(shape, options.max)
  print(report.of_solutions(shape, solutions))
  if solutions.cuts.is_empty() { 1 } else { 0 }
}

fn run(command: Command) -> u8 {
  match command {
    :solve(file, options) => solve(read_shape(file), options)
  }
}

fn main() -> u8 {
  command = cli.read<Command>("twins") catch error { return cli.report(error) }
  run(command) catch failure {
    io.report(failure.exit_code, "twins: {system.unquoted_line(failure.message)}")
  }
}
