// The command line. Only this module reads input or prints.
import cli
import io
import system
import ./book
import ./grading { Grade }
import ./hints
import ./maker
import ./puzzle { Puzzle }
import ./report
import ./shape { Shape }
import ./shape_list { Entry }
import ./size_list { SizeList }
import ./solver

// Nothing is printed if an avoided list holds a shape with no solution.
claim before print(_) {
  every read_avoided(_) returned avoided {
    every entry in avoided { solver.is_solvable(entry.shape) }
  }
}

// Makes and solves puzzles in which a shape is cut into two identical, connected pieces.
// Draw a shape with # for each square, and a period or a space for each gap.
type Command =
  | make(MakeOptions)                           // make new puzzles, with their hints and solutions
  | book(BookOptions)                           // make a booklet from lists of shapes
  | solve(file: cli.FileOrDash?, SolveOptions)  // solve the shape in a file, or on standard input
  | hint(file: cli.FileOrDash?, HintOptions)    // give hints for it, without the solution

data MakeOptions {
  // the size of each shape, or several with commas, as in 16,24,30
  squares: SizeList = SizeList { sizes: [24] },
  count: PuzzleCount = 1,  // how many puzzles to make of each size
  grade: Grade?,           // keep only the puzzles of this grade
  seed: Int?,              // make the same puzzles again
  bare: Bool,              // print only the shapes, as solve and hint read them
  avoid: List<cli.File>,   // leave out the shapes that are listed in this file
}

type PuzzleCount = Int where it >= 1

data BookOptions {
  sort: Bool,  // put the puzzles with the fewest guesses first
  bare: Bool,  // print only the shapes, after the same checks
  lists: List<BookList>,
}

// These are read together, since their order matters.
type BookList =
  | own(cli.FileOrDash)  // a list of shapes for the book, before any --avoid
  | avoid(cli.File)      // refuse the shapes that are listed in this file

data SolveOptions {
  max: solver.Limit = 10,  // the most solutions to show
}

data HintOptions {
  level: hints.Level = 1,  // how many hints to give
}

Command is cli.Cli

MakeOptions is cli.Cli {
  squares as "--squares N",
  count as "--count N",
  grade as "--grade",
  seed as "--seed N",
  avoid as "--avoid FILE"
}

BookOptions is cli.Cli
BookList is cli.Cli { own as "FILES", avoid as "--avoid FILE" }
HintOptions is cli.Cli { level as "--level N" }
SolveOptions is cli.Cli { max as "--max N" }

// How a command ends if it doesn't succeed. Each message is a line on standard error.
type Failure { exit_code: u8, messages: List<Text> }

fn no_answer(take messages: List<Text>) -> Failure { Failure { exit_code: 1, messages } }

fn bad_input(message: Str) -> Failure { Failure { exit_code: 2, messages: [message] } }

fn lost_output(reason: Str) -> Failure {
  Failure { exit_code: 3, messages: ["the output is incomplete: {reason}"] }
}

// Reads standard input if there's no path.
fn read_text(path: Path?) -> Text {
  bytes = io.reader_or_stdin(path).read_all() catch error { fail bad_input("{error}") }
  bytes.utf8_lossy()
}

fn unknown_symbol(line: Int, column: Int) -> Text {
  "line {line}, column {column}: expected # for a square, or a period or a space for a gap"
}

fn read_shape(file: cli.FileOrDash?) -> Shape {
  drawing = read_text(file?.path())
  Shape.parse(drawing) catch error {
    fail bad_input(match error {
      :no_squares => "the drawing has no squares: write # for each one"
      :second_shape(line) => "line {line}: a second shape begins here, but give one at a time"
      :unknown_symbol(line, column) => unknown_symbol(line, column)
    })
  }
}

// Reads standard input if there's no file.
fn read_list(file: cli.File?) -> List<Entry> {
  source = file?.text() else "standard input"
  text = read_text(file?.path())
  shape_list.parse(source, text) catch error {
    fail bad_input("{source}, {unknown_symbol(error.line, error.column)}")
  }
}

fn read_avoided(files: [cli.File]) -> List<Entry> { files.flat_map(file => read_list(file)) }

// Drawings that have run together, or been cut short, seldom leave a shape that can be cut.
fn refuse_damage(avoided: [Entry]) {
  claim succeeds == every entry in avoided { solver.is_solvable(entry.shape) }

  if avoided.first_where(entry => not solver.has_solution(entry.shape)) is some(entry) {
    fail bad_input("{entry.place()}: no solution, so the list may be damaged")
  }
}

// The lists that a command names. Only a book has lists of its own, among which `none` stands for
// standard input.
data ListFiles { own: List<cli.File?> = [], avoided: List<cli.File> = [] }

data Lists { own: List<Entry>, avoided: List<Entry> }

// Damage is looked for last, so that any other bad input is reported ahead of it.
fn read_lists(files: ListFiles) -> Lists {
  avoided = read_avoided(files.avoided)
  own = files.own.flat_map(file => read_list(file))
  if own.is_empty() and not files.own.is_empty() {
    fail bad_input("there are no shapes for the book: write # for each square")
  }

  refuse_damage(avoided)
  Lists { own, avoided }
}

fn print(text: Str) {
  io.with_stdout(add => add(text)) catch error { fail lost_output("{error}") }
}

// There's no seed if the shapes were chosen.
fn print_puzzles(puzzles: [Puzzle], seed: Int?, is_bare: Bool) {
  print(if is_bare { report.drawings(puzzles) } else { report.booklet(seed, puzzles) })
}

fn name_seed(seed: Int) {
  if Stderr.write("twins: seed {seed}\n") is :failed(_) {
    fail lost_output("seed {seed} couldn't be written")
  }
}

fn make(options: MakeOptions) {
  lists = read_lists(ListFiles { avoided: options.avoid })
  avoided = lists.avoided.map(entry => entry.shape)
  seed = options.seed else Random.below(1_000_000_000)
  sizes = options.squares.sizes
  puzzles = maker.make(seed, sizes, options.grade, options.count, avoided) catch gave_up {
    size: Int? = if sizes.size > 1 { gave_up.size } else { none }
    fail no_answer([report.of_giving_up(gave_up.made, options.count, size, seed, maker.patience)])
  }

  // The seed goes first, so that shapes are never out without it, even if printing is cut short.
  if options.bare and options.seed is none { name_seed(seed) }
  print_puzzles(puzzles, seed, options.bare)
}

// A shell turns `--avoid pub-*.txt` into one avoided list and some operands, so an operand there
// may well be a published list, and is refused.
fn separate_own_from_avoided(lists: [BookList]) -> ListFiles {
  var files = ListFiles {}
  for list in lists {
    match list {
      :avoid(file) => files.avoided.push(file)
      :own(file) if files.avoided.is_empty() => files.own.push(file.file())
      :own(file) => {
        advice = "put the book's own lists first, and give each avoided list its own --avoid"
        fail bad_input("{file.text()} comes after --avoid: {advice}")
      }
    }
  }

  // A book that names no list of its own reads standard input.
  if files.own.is_empty() { files.own.push(none) }
  files
}

fn make_book(options: BookOptions) {
  lists = read_lists(separate_own_from_avoided(options.lists))
  var puzzles = book.compile(lists.own, lists.avoided) catch refusal {
    fail no_answer(refusal.unfit.map(unfit => report.of_unfit(unfit)))
  }

  if options.sort { book.sort(edit puzzles) }
  print_puzzles(puzzles, none, options.bare)
}

fn solve(shape: Shape, options: SolveOptions) {
  solutions = solver.solve(shape, options.max)
  print(report.of_solutions(shape, solutions))

  // The report has already said that there's no solution, so this needs no message.
  if solutions.cuts.is_empty() { fail no_answer([]) }
}

fn hint(shape: Shape, options: HintOptions) {
  solutions = solver.solve(shape, 1)
  if solutions.cuts.is_empty() {
    fail no_answer(["the shape has no solution, so there are no hints"])
  }

  cut = solutions.unique()
    else fail no_answer(["the shape has several solutions, and hints need it to have one"])
  print(hints.up_to(options.level, shape, cut))
}

fn run(command: Command) {
  match command {
    :make(options) => make(options)
    :book(options) => make_book(options)
    :solve(file, options) => solve(read_shape(file), options)
    :hint(file, options) => hint(read_shape(file), options)
  }
}

fn main() -> u8 {
  command = cli.read<Command>("twins") catch error { return cli.report(error) }
  run(command) catch failure {
    for message in failure.messages { Log.line("twins: {system.unquoted_line(message)}") }
    return failure.exit_code
  }

  0
}
