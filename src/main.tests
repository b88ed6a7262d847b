// These tests run the real main on a simulated machine.
import server/scenarios { CommandResult, run_command, write_file }

// Runs a scene on a machine that has the tool, and one file, named domino.
pub fn with_tool(scene: fn()) {
  scenarios.run(main, autostart: false, files: [("domino", "##\n")], scene)
}

// What a command gives if it stops with one message.
pub fn refusal(exit_code: u8, message: Str) -> CommandResult {
  CommandResult { exit_code, stderr: "twins: {message}\n" }
}

// What a command gives if it succeeds and prints this text.
pub fn lines(text: Str) -> CommandResult { CommandResult { stdout: "{text}\n" } }

// Returns a list of these shapes, which are written with a space between their rows.
pub fn list_of(shapes: [Str]) -> Text {
  shapes.map(rows => rows.replace(" ", "\n") + "\n\n").join("")
}

// What `--bare` prints for them.
pub fn bare(shapes: [Str]) -> CommandResult { CommandResult { stdout: list_of(shapes) } }

// Returns the number that comes right after some words.
pub fn number_after(words: Str, text: Str) -> Int {
  (_, some(rest)) = text.cut_text(words) else panic("the words weren't printed")
  rest[..rest.skip(0, ascii_set("-0123456789"))].to_int() else panic("expected a number")
}

// A small puzzle.
pub const hook = "###\n###\n..#\n..#\n"

test "a booklet agrees with what solve and hint say of its shapes" with scenarios {
  with_tool(() => {
    request = "make --seed 5 --squares 20 --grade medium --count 2"
    booklet = run_command(request).stdout
    (puzzles, some(rest)) = booklet.cut_text("\nHINTS\n") else panic("it has hints")
    (all_hints, some(solutions)) = rest.cut_text("\nSOLUTIONS\n") else panic("it has solutions")
    expect puzzles.starts_with("PUZZLES (seed 5)\n") and puzzles.count("·") == 40

    drawings = run_command("{request} --bare").stdout.split_text("\n\n").map(part => "{part}")
    expect drawings.size == 3 and drawings[2].is_empty()
    for index, drawing in drawings[..2] {
      title = "Puzzle {index + 1}"
      solved = run_command("solve", input: drawing).stdout
      (heading, some(solution)) = solved.cut_text(".\n\n") else panic("it has a solution")
      (_, some(guesses)) = heading.cut_text("Grade: medium, ") else panic("it's medium")
      expect puzzles.contains("{title}: unique, medium, {guesses}\n")
      expect all_hints.contains("{title}\n{run_command("hint --level 3", input: drawing).stdout}")
      expect solutions.contains("{title}\n{solution}")
    }
  })
}

// These seeds first grow a cut that halves 6 of 6 rows, 7 of 7 columns, 6 of 6 rows (some with
// gaps), and 5 of 7 rows.
test "make passes over a shape whose cut halves its rows or its columns" with scenarios {
  (options, next) = each(
    ("--squares 24 --grade hard --seed 37", "####... ####### ####### .######"),
    ("--squares 24 --seed 175", ".###.... ####.... .###.... ####.... .####### .#.#.#.."),
    ("--squares 30 --seed 63", "...#. .###. .###. .#### .#### ##### ##### ..#.. .##.. .##.."),
    ("--squares 24 --seed 646", "....#. ...### ..#### .####. .###.. ###... ###... ##.... .#...."),
  )

  with_tool(() => { expect run_command("make {options} --bare") == bare([next]) })
}

test "make keeps a shape whose cut halves 4 of its 6 columns" with scenarios {
  with_tool(() => {
    expect run_command("make --squares 24 --seed 277 --bare")
      == bare(["....## .#.##. ####.. ####.. .####. ..#### ..##.. ..#..."])
  })
}

test "the README's booklet has no halved rows and no staircase, and is still full" with scenarios {
  expected = bare([
    "..##### ..####. ..####. ..####. .####.. .####.. #####..",
    "..#..... .####... #####... #######. ..###### ..#####. ....##..",
    "....##.. ....#### ...##### .####### #######. .####... ...#....",
    "..##. ##### ####. .#### ##### .#### .#### .##..",
    "....###. #######. ######## .####### ####...#",
    "...##... ######## #######. .######. .######. .#......",
    ".##... .####. .####. .####. #####. .##### .##### .#....",
    "##### ##### ##### ####. ####. ####. ###..",
    "######. ####### ####### ####### .###...",
    "....### ####### ####### ####### #####.. ..#....",
    ".......# ....#### ######## #######. #######. .###....",
    "...#.... .###.... ######.. ######## ..###### ....#### ....##..",
  ])

  with_tool(() => {
    expect run_command("make --count 12 --squares 30 --grade hard --seed 7 --bare") == expected
  })
}

test "several sizes make one booklet, which is numbered straight through" with scenarios {
  expected = """
    PUZZLES (seed 7)
    Cut each shape into two connected pieces that match. A piece may be turned or flipped.

    Puzzle 1: unique, easy, 1 guess
    ┌───┐
    │ · │
    │   └───────┐   ┌───┐
    │ ·   ·   · │   │ · │
    │           └───┘   │
    │ ·   ·   ·   ·   · │
    │       ┌───────────┘
    │ ·   · │
    └───────┘

    Puzzle 2: unique, easy, 1 guess
        ┌───────┐
        │ ·   · │
    ┌───┘       │
    │ ·   ·   · │
    └───┐       └───────┐
        │ ·   ·   ·   · │
        │           ┌───┘
        │ ·   ·   · │
        └───────────┘

    Puzzle 3: unique, easy, 3 guesses
            ┌───────────┐
            │ ·   ·   · │
    ┌───────┘           └───┐
    │ ·   ·   ·   ·   ·   · │
    └───────────┐           └───┐
                │ ·   ·   ·   · │
                └───┐       ┌───┘
                    │ ·   · │
                    └───┐   │
                        │ · │
                        └───┘

    Puzzle 4: unique, easy, 2 guesses
    ┌───────┐
    │ ·   · │
    └───┐   │
        │ · │
    ┌───┘   └───────┐
    │ ·   ·   ·   · │
    │               └───┐
    │ ·   ·   ·   ·   · │
    └───────┐   ┌───────┘
            │ · │
            │   └───┐
            │ ·   · │
            └───┐   │
                │ · │
                └───┘

    HINTS

    Puzzle 1
    Hint 1: One piece is a quarter turn from the other.
    Hint 2: The square at row 1, column 1 matches the one at row 3, column 2.
    Hint 3: Each piece begins like this.
    ┌───┐
    │ A*│
    │   └───────┐   ┌───┐
    │ A   ·   · │   │ · │
    │           └───┘   │
    │ ·   B*  B   ·   · │
    │       ┌───────────┘
    │ ·   · │
    └───────┘

    Puzzle 2
    Hint 1: One piece slides onto the other, without turning.
    Hint 2: The square at row 1, column 2 matches the one at row 2, column 1.
    Hint 3: Each piece begins like this.
        ┌───────┐
        │ A*  A │
    ┌───┘       │
    │ B*  B   · │
    └───┐       └───────┐
        │ ·   ·   ·   · │
        │           ┌───┘
        │ ·   ·   · │
        └───────────┘

    Puzzle 3
    Hint 1: The pieces are mirror images, flipped over a diagonal.
    Hint 2: The square at row 1, column 3 matches the one at row 3, column 7.
    Hint 3: Each piece begins like this.
            ┌───────────┐
            │ A*  ·   · │
    ┌───────┘           └───┐
    │ ·   A   A   ·   ·   · │
    └───────────┐           └───┐
                │ ·   ·   B   B*│
                └───┐       ┌───┘
                    │ ·   B │
                    └───┐   │
                        │ · │
                        └───┘

    Puzzle 4
    Hint 1: The pieces are mirror images, flipped over a diagonal.
    Hint 2: The square at row 1, column 1 matches the one at row 3, column 1.
    Hint 3: Each piece begins like this.
    ┌───────┐
    │ A*  A │
    └───┐   │
        │ A │
    ┌───┘   └───────┐
    │ B*  ·   ·   · │
    │               └───┐
    │ B   B   ·   ·   · │
    └───────┐   ┌───────┘
            │ · │
            │   └───┐
            │ ·   · │
            └───┐   │
                │ · │
                └───┘

    SOLUTIONS

    Puzzle 1
    ┌───┐
    │ A*│
    │   └───┬───┐   ┌───┐
    │ A   A │ B │   │ B │
    │   ┌───┘   └───┘   │
    │ A │ B*  B   B   B │
    │   └───┬───────────┘
    │ A   A │
    └───────┘
    Give A a quarter turn counterclockwise, and slide it so that A* lands on B*.

    Puzzle 2
        ┌───────┐
        │ A*  A │
    ┌───┴───┐   │
    │ B*  B │ A │
    └───┐   │   └───────┐
        │ B │ A   A   A │
        │   └───────┬───┘
        │ B   B   B │
        └───────────┘
    Slide A so that A* lands on B*.

    Puzzle 3
            ┌───┬───────┐
            │ A*│ B   B │
    ┌───────┘   └───┐   └───┐
    │ A   A   A   A │ B   B │
    └───────────┐   └───┐   └───┐
                │ A   A │ B   B*│
                └───┐   │   ┌───┘
                    │ A │ B │
                    └───┤   │
                        │ B │
                        └───┘
    Flip A over the / diagonal, and slide it so that A* lands on B*.

    Puzzle 4
    ┌───────┐
    │ A*  A │
    └───┐   │
        │ A │
    ┌───┤   └───────┐
    │ B*│ A   A   A │
    │   └───────┐   └───┐
    │ B   B   B │ A   A │
    └───────┐   ├───────┘
            │ B │
            │   └───┐
            │ B   B │
            └───┐   │
                │ B │
                └───┘
    Flip A over the \\ diagonal, and slide it so that A* lands on B*.
    """
  with_tool(() => {
    expect run_command("make --squares 12,16 --count 2 --seed 7") == lines(expected)
  })
}

test "the sizes come in the order given" with scenarios {
  expected = bare([
    "....##.. #######. ######## .####### ####..##",
    ".###### ####### ####### #####.. ###.... #...... #......",
    "..##. ####. .#### .#### ..##.",
    "..#.. .##.. .#### ####. .###. .##..",
    ".#####.. #######. ######## .###.... ..#.....",
    "....#.... ...###... ...####.. ..####### .######.. ###......",
  ])

  with_tool(() => {
    expect run_command("make --squares 30,16,24 --count 2 --seed 5 --bare") == expected
  })
}

test "the grade and the lists apply to every size" with scenarios {
  graded = bare([
    "..#### ###### ..#### ..#### ..##..",
    "#....... #..#.... #######. ######.. ######.. ########",
  ])

  unlisted = bare([
    "..#####. ######## ...###..",
    ".### .### .### .### ####",
    "....#... ....#.#. ....###. .####### ######## ..###...",
    "...##.#... ....###... ....###### ..######.. .###...... ##.#......",
  ])

  with_tool(() => {
    expect run_command("make --squares 20,30 --grade medium --seed 11 --bare") == graded
    write_file("old.txt", list_of([
      "###... ###... ###### ###### ######",
      "..##. ##### ##### .####",
    ]))
    expect run_command("make --squares 16,24 --count 2 --seed 9 --bare --avoid old.txt") == unlisted
  })
}

test "a size that's given twice has its full count, and book finds no repeat" with scenarios {
  with_tool(() => {
    twice = run_command("make --squares 16,16 --count 3 --seed 7 --bare")
    expect twice == run_command("make --squares 16 --count 6 --seed 7 --bare")
    expect run_command("book --bare", input: twice.stdout) == twice
  })
}

test "make leaves out a puzzle that's an earlier one with a square added to each piece"
    with scenarios {
  expected = bare([
    ".##.. ##### ##### ####. .###. .###. ...##",
    ".....#.. ..###### ..###### #######. #.####.. ....#...",
    ".....##... .....###.. .....##... ##...##### #######... .#.####... ...#...... ...#......",
  ])

  with_tool(() => {
    expect run_command("make --squares 24,26,28 --seed 2 --bare") == expected
  })
}

test "make leaves out a near copy that's smaller than the earlier puzzle" with scenarios {
  expected = bare([
    "......## .....### ....###. ...####. ..#####. ..###... ..##.... .###.... #####... ##......",
    "...##. .####. .##### ###### #..### ...##. ....#.",
    ".....# ...### ..#### .####. .###.. .##... .##... ###...",
  ])

  with_tool(() => {
    expect run_command("make --squares 32,24,22 --seed 8 --bare") == expected
  })
}

test "make keeps a near copy of a puzzle that it left out for being listed" with scenarios {
  with_tool(() => {
    write_file("old.txt", run_command("make --squares 26 --seed 2 --bare").stdout)
    booklet = run_command("make --squares 26,28 --seed 2 --bare --avoid old.txt").stdout
    expect booklet.ends_with("\n\n" + run_command("make --squares 28 --seed 2 --bare").stdout)
  })
}

test "book accepts near copies, of each other and of avoided shapes" with scenarios {
  picks = list_of([
    ".....#.. ..###### ..###### #######. #.####.. ....#...",
    "......#.. ..####### ...###### ########. .#.####.. .....#...",
  ])

  with_tool(() => {
    write_file("picks.txt", picks)
    write_file("old.txt", list_of([".##.. ##### ##### ####. .###. .###. ...##"]))
    expect run_command("book picks.txt --bare --avoid old.txt") == CommandResult { stdout: picks }
  })
}
