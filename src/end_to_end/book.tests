// `twins book`. Its `--avoid` is in avoid.tests.
import server/scenarios { CommandResult, run_command, write_file }
import ../main { bare, hook, lines, list_of, refusal, with_tool }

test "the book of make's shapes is make's booklet, without the seed" with scenarios {
  request = "make --seed 3 --count 6 --squares {each("12", "24", "40", "24,12,24")}"
  with_tool(() => {
    expect run_command("book", input: run_command("{request} --bare").stdout)
      == CommandResult { stdout: run_command(request).stdout.replace(" (seed 3)", "") }
  })
}

test "book sorts the shapes of several lists, and can print them bare" with scenarios {
  picks = list_of([
    "...#.. .####. #####. .####. .##### ..#### ....#.",
    "..##.. .###.. ###... .###.. .##### ..#### ..###. ...#..",
    "...",
  ])

  input = list_of([
    ".....#. ...###. .#####. .###### .#####. ###.... .#.....",
    ".....#. .###.## .#####. ######. ..##... .##.... .##.... .#.....",
  ])

  expected = bare([
    ".....#. .###.## .#####. ######. ..##... .##.... .##.... .#.....",
    "..##.. .###.. ###... .###.. .##### ..#### ..###. ...#..",
    ".....#. ...###. .#####. .###### .#####. ###.... .#.....",
    "...#.. .####. #####. .####. .##### ..#### ....#.",
  ])

  with_tool(() => {
    write_file("a.txt", picks)
    write_file("old.txt", list_of(["..#... ..###. .##### ###### ..#### ...### ...##."]))
    expect run_command("book a.txt - --sort --bare --avoid old.txt", input) == expected
    expect run_command("book a.txt - --sort", input) == run_command("book", input: expected.stdout)
    expect run_command("book - --bare", input) == CommandResult { stdout: input }
  })
}

test "a bare book has the same checks, and leaves out the margins" with scenarios {
  with_tool(() => {
    expect run_command("book --bare", input: ".\n  ###\n  ###\n....#\n    #.")
      == CommandResult { stdout: "{hook}\n" }
    expect run_command("book --bare --sort - domino", input: hook)
      == refusal(1, "domino, line 1: obvious cut: symmetric")
  })
}

test "book names every unfit shape, with its first flaw" with scenarios {
  input = list_of([
    "###",
    "## ##",
    ".#.#. ####. ##### .#... .##..",
    "....## .####. ##....",
    "..#. ..## .### #### ##.# ##.. #...",
    "..# .## ##. ##. .#.",
    "#... #### ###. #### .##.",
    "##... #..## ...#.",
    "###",
  ])

  expected = """
    twins: standard input, line 1: no solution
    twins: standard input, line 3: several solutions
    twins: standard input, line 12: obvious cut: symmetric
    twins: standard input, line 16: obvious cut: straight
    twins: standard input, line 24: obvious cut: neck
    twins: standard input, line 30: obvious cut: halving
    twins: standard input, line 36: obvious cut: neck
    twins: standard input, line 40: no solution
    """
  with_tool(() => {
    expect run_command("book", input) == CommandResult { exit_code: 1, stderr: "{expected}\n" }
  })
}

test "book refuses a staircase, unless another rule names it or one edge is elsewhere"
    with scenarios {
  input = list_of([
    "...#.. #####. #####. ###### #####. .####. .####.",
    "...#.. ...#.. ..##.. .##### ###### #####. ####..",
    ".....#.. ..#####. ######## .######. ..##.#.. ..#.....",
    "..# .## ##. ##. .#.",
    "..####. ######. ######. ####### ######. ...#...",
  ])

  expected = """
    twins: standard input, line 1: obvious cut: diagonal
    twins: standard input, line 17: obvious cut: diagonal
    twins: standard input, line 24: obvious cut: neck
    twins: standard input, line 30: obvious cut: diagonal
    """
  with_tool(() => {
    expect run_command("book", input) == CommandResult { exit_code: 1, stderr: "{expected}\n" }
  })
}

test "a file that's named twice repeats itself, and a name is shown as it was given"
    with scenarios {
  with_tool(() => {
    write_file("my picks é", hook)
    expect run_command("book 'my picks é' './my picks é'")
      == refusal(1, "./my picks é, line 1: repeats my picks é, line 1")
    expect run_command("book 'my picks é' -", input: "\n{hook}")
      == refusal(1, "standard input, line 2: repeats my picks é, line 1")
  })
}

test "bad input stops book before any shape is judged" with scenarios {
  words = "expected # for a square, or a period or a space for a gap"
  with_tool(() => {
    write_file("old.txt", "##\n##\n\n###\n#x#\n")
    expect run_command(each("book --avoid old.txt", "book - old.txt"), input: "###\n")
      == refusal(2, "old.txt, line 5, column 2: {words}")
    expect run_command("book domino -", input: "###\n\n#é\n")
      == refusal(2, "standard input, line 3, column 2: {words}")
    expect run_command(each("book domino missing", "book domino --avoid missing"))
      == refusal(2, "\"missing\": no such file or folder")
  })
}

test "a book needs a shape, but not one from every list" with scenarios {
  with_tool(() => {
    write_file("empty", "")
    expect run_command(each("book", "book empty", "book empty - --avoid domino"), input: "..\n\n")
      == refusal(2, "there are no shapes for the book: write # for each square")
    expect run_command("book empty - empty --avoid empty", input: hook).exit_code == 0
  })
}

test "book prints a booklet of the shapes as they were drawn, even with a hole" with scenarios {
  picks = "\n...#...\n######.\n#######\n.###.##\n####...\n..#....\n  \n\n"
    + "....\n  ##\n   ###\n  ## #\n  #####\n   ####\n   ####\n     #\n"
  expected = """
    PUZZLES
    Cut each shape into two connected pieces that match. A piece may be turned or flipped.

    Puzzle 1: unique, easy, 9 guesses
                ┌───┐
                │ · │
    ┌───────────┘   └───────┐
    │ ·   ·   ·   ·   ·   · │
    │                       └───┐
    │ ·   ·   ·   ·   ·   ·   · │
    └───┐           ┌───┐       │
        │ ·   ·   · │   │ ·   · │
    ┌───┘           │   └───────┘
    │ ·   ·   ·   · │
    └───────┐   ┌───┘
            │ · │
            └───┘

    Puzzle 2: unique, easy, 9 guesses
    ┌───────┐
    │ ·   · │
    └───┐   └───────┐
        │ ·   ·   · │
    ┌───┘   ┌───┐   │
    │ ·   · │   │ · │
    │       └───┘   └───┐
    │ ·   ·   ·   ·   · │
    └───┐               │
        │ ·   ·   ·   · │
        │               │
        │ ·   ·   ·   · │
        └───────┐   ┌───┘
                │ · │
                └───┘

    HINTS

    Puzzle 1
    Hint 1: The pieces are mirror images, flipped over a diagonal.
    Hint 2: The square at row 1, column 4 matches the one at row 5, column 4.
    Hint 3: Each piece begins like this.
                ┌───┐
                │ A*│
    ┌───────────┘   └───────┐
    │ ·   ·   A   A   A   · │
    │                       └───┐
    │ ·   ·   ·   ·   ·   ·   · │
    └───┐           ┌───┐       │
        │ ·   B   · │   │ ·   · │
    ┌───┘           │   └───────┘
    │ ·   ·   B   B*│
    └───────┐   ┌───┘
            │ B │
            └───┘

    Puzzle 2
    Hint 1: The pieces are mirror images, flipped over a diagonal.
    Hint 2: The square at row 1, column 1 matches the one at row 3, column 1.
    Hint 3: Each piece begins like this.
    ┌───────┐
    │ A*  A │
    └───┐   └───────┐
        │ A   A   · │
    ┌───┘   ┌───┐   │
    │ B*  · │   │ · │
    │       └───┘   └───┐
    │ B   B   ·   ·   · │
    └───┐               │
        │ B   ·   ·   · │
        │               │
        │ ·   ·   ·   · │
        └───────┐   ┌───┘
                │ · │
                └───┘

    SOLUTIONS

    Puzzle 1
                ┌───┐
                │ A*│
    ┌───────┬───┘   └───────┐
    │ B   B │ A   A   A   A │
    │       └───┐           └───┐
    │ B   B   B │ A   A   A   A │
    └───┐       │   ┌───┐       │
        │ B   B │ A │   │ A   A │
    ┌───┘       └───┤   └───────┘
    │ B   B   B   B*│
    └───────┐   ┌───┘
            │ B │
            └───┘
    Flip A over the / diagonal, and slide it so that A* lands on B*.

    Puzzle 2
    ┌───────┐
    │ A*  A │
    └───┐   └───────┐
        │ A   A   A │
    ┌───┤   ┌───┐   │
    │ B*│ A │   │ A │
    │   └───┴───┤   └───┐
    │ B   B   B │ A   A │
    └───┐   ┌───┘   ┌───┤
        │ B │ A   A │ B │
        │   └───────┘   │
        │ B   B   B   B │
        └───────┐   ┌───┘
                │ B │
                └───┘
    Flip A over the \\ diagonal, and slide it so that A* lands on B*.
    """
  with_tool(() => {
    write_file("picks.txt", picks)
    expect run_command("book picks.txt") == lines(expected)
    expect run_command(each("book", "book -"), input: picks) == lines(expected)
  })
}
