// `make` with several sizes, and the near copies that it leaves out.
import server/scenarios { CommandResult, run_command, write_file }
import ../main { bare, lines, list_of, with_tool }

test "the sizes come in the order given" with scenarios {
  expected = bare([
    "....##.. #######. ######## .####### ####..##",
    ".###### ####### ####### #####.. ###.... #...... #......",
    "..##. ####. .#### .#### ..##.",
    "..#.. .##.. .#### ####. .###. .##..",
    ".#####.. #######. ######## .###.... ..#.....",
    "....#.... ...###... ...####.. ..####### .######.. ###......",
  ])

  with_tool(() => {
    expect run_command("make --squares 30,16,24 --count 2 --seed 5 --bare") == expected
  })
}

test "the grade and the lists apply to every size" with scenarios {
  graded = bare([
    "..#### ###### ..#### ..#### ..##..",
    "#....... #..#.... #######. ######.. ######.. ########",
  ])

  unlisted = bare([
    "..#####. ######## ...###..",
    ".### .### .### .### ####",
    "....#... ....#.#. ....###. .####### ######## ..###...",
    "...##.#... ....###... ....###### ..######.. .###...... ##.#......",
  ])

  with_tool(() => {
    expect run_command("make --squares 20,30 --grade medium --seed 11 --bare") == graded
    write_file("old.txt", list_of([
      "###... ###... ###### ###### ######",
      "..##. ##### ##### .####",
    ]))
    expect run_command("make --squares 16,24 --count 2 --seed 9 --bare --avoid old.txt") == unlisted
  })
}

test "a size that's given twice has its full count, and book finds no repeat" with scenarios {
  with_tool(() => {
    twice = run_command("make --squares 16,16 --count 3 --seed 7 --bare")
    expect twice == run_command("make --squares 16 --count 6 --seed 7 --bare")
    expect run_command("book --bare", input: twice.stdout) == twice
  })
}

test "a size that's given again, after another, brings new puzzles" with scenarios {
  expected = bare([
    ".#.... .#.... ###### ..#### ..###. ....#.",
    ".#.. ###. ###. #### ###. .#.. .#..",
    "..##. ..##. ##### .#### .###. ..##.",
    "...#. .###. .#### ##### ###.# #....",
    ".####. ###### .##### .....#",
    "..## ..## .### .### ###. ###.",
  ])

  with_tool(() => {
    expect run_command("make --squares 16,18,16 --count 2 --seed 50 --bare") == expected
  })
}

test "make leaves out a puzzle that's an earlier one with a square added to each piece"
    with scenarios {
  expected = bare([
    ".##.. ##### ##### ####. .###. .###. ...##",
    ".....#.. ..###### ..###### #######. #.####.. ....#...",
    ".....##... .....###.. .....##... ##...##### #######... .#.####... ...#...... ...#......",
  ])

  with_tool(() => {
    expect run_command("make --squares 24,26,28 --seed 2 --bare") == expected
  })
}

test "make leaves out a near copy that's smaller than the earlier puzzle" with scenarios {
  expected = bare([
    "......## .....### ....###. ...####. ..#####. ..###... ..##.... .###.... #####... ##......",
    "...##. .####. .##### ###### #..### ...##. ....#.",
    ".....# ...### ..#### .####. .###.. .##... .##... ###...",
  ])

  with_tool(() => {
    expect run_command("make --squares 32,24,22 --seed 8 --bare") == expected
  })
}

test "make keeps a near copy of a puzzle that it left out for being listed" with scenarios {
  with_tool(() => {
    write_file("old.txt", run_command("make --squares 26 --seed 2 --bare").stdout)
    booklet = run_command("make --squares 26,28 --seed 2 --bare --avoid old.txt").stdout
    expect booklet.ends_with("\n\n" + run_command("make --squares 28 --seed 2 --bare").stdout)
  })
}

test "book accepts near copies, of each other and of avoided shapes" with scenarios {
  picks = list_of([
    ".....#.. ..###### ..###### #######. #.####.. ....#...",
    "......#.. ..####### ...###### ########. .#.####.. .....#...",
  ])

  with_tool(() => {
    write_file("picks.txt", picks)
    write_file("old.txt", list_of([".##.. ##### ##### ####. .###. .###. ...##"]))
    expect run_command("book picks.txt --bare --avoid old.txt") == CommandResult { stdout: picks }
  })
}

test "several sizes make one booklet, which is numbered straight through" with scenarios {
  expected = """
    PUZZLES (seed 7)
    Cut each shape into two connected pieces that match. A piece may be turned or flipped.

    Puzzle 1: unique, easy, 1 guess
    ┌───┐
    │ · │
    │   └───────┐   ┌───┐
    │ ·   ·   · │   │ · │
    │           └───┘   │
    │ ·   ·   ·   ·   · │
    │       ┌───────────┘
    │ ·   · │
    └───────┘

    Puzzle 2: unique, easy, 1 guess
        ┌───────┐
        │ ·   · │
    ┌───┘       │
    │ ·   ·   · │
    └───┐       └───────┐
        │ ·   ·   ·   · │
        │           ┌───┘
        │ ·   ·   · │
        └───────────┘

    Puzzle 3: unique, easy, 3 guesses
            ┌───────────┐
            │ ·   ·   · │
    ┌───────┘           └───┐
    │ ·   ·   ·   ·   ·   · │
    └───────────┐           └───┐
                │ ·   ·   ·   · │
                └───┐       ┌───┘
                    │ ·   · │
                    └───┐   │
                        │ · │
                        └───┘

    Puzzle 4: unique, easy, 2 guesses
    ┌───────┐
    │ ·   · │
    └───┐   │
        │ · │
    ┌───┘   └───────┐
    │ ·   ·   ·   · │
    │               └───┐
    │ ·   ·   ·   ·   · │
    └───────┐   ┌───────┘
            │ · │
            │   └───┐
            │ ·   · │
            └───┐   │
                │ · │
                └───┘

    HINTS

    Puzzle 1
    Hint 1: One piece is a quarter turn from the other.
    Hint 2: The square at row 1, column 1 matches the one at row 3, column 2.
    Hint 3: Each piece begins like this.
    ┌───┐
    │ A*│
    │   └───────┐   ┌───┐
    │ A   ·   · │   │ · │
    │           └───┘   │
    │ ·   B*  B   ·   · │
    │       ┌───────────┘
    │ ·   · │
    └───────┘

    Puzzle 2
    Hint 1: One piece slides onto the other, without turning.
    Hint 2: The square at row 1, column 2 matches the one at row 2, column 1.
    Hint 3: Each piece begins like this.
        ┌───────┐
        │ A*  A │
    ┌───┘       │
    │ B*  B   · │
    └───┐       └───────┐
        │ ·   ·   ·   · │
        │           ┌───┘
        │ ·   ·   · │
        └───────────┘

    Puzzle 3
    Hint 1: The pieces are mirror images, flipped over a diagonal.
    Hint 2: The square at row 1, column 3 matches the one at row 3, column 7.
    Hint 3: Each piece begins like this.
            ┌───────────┐
            │ A*  ·   · │
    ┌───────┘           └───┐
    │ ·   A   A   ·   ·   · │
    └───────────┐           └───┐
                │ ·   ·   B   B*│
                └───┐       ┌───┘
                    │ ·   B │
                    └───┐   │
                        │ · │
                        └───┘

    Puzzle 4
    Hint 1: The pieces are mirror images, flipped over a diagonal.
    Hint 2: The square at row 1, column 1 matches the one at row 3, column 1.
    Hint 3: Each piece begins like this.
    ┌───────┐
    │ A*  A │
    └───┐   │
        │ A │
    ┌───┘   └───────┐
    │ B*  ·   ·   · │
    │               └───┐
    │ B   B   ·   ·   · │
    └───────┐   ┌───────┘
            │ · │
            │   └───┐
            │ ·   · │
            └───┐   │
                │ · │
                └───┘

    SOLUTIONS

    Puzzle 1
    ┌───┐
    │ A*│
    │   └───┬───┐   ┌───┐
    │ A   A │ B │   │ B │
    │   ┌───┘   └───┘   │
    │ A │ B*  B   B   B │
    │   └───┬───────────┘
    │ A   A │
    └───────┘
    Give A a quarter turn counterclockwise, and slide it so that A* lands on B*.

    Puzzle 2
        ┌───────┐
        │ A*  A │
    ┌───┴───┐   │
    │ B*  B │ A │
    └───┐   │   └───────┐
        │ B │ A   A   A │
        │   └───────┬───┘
        │ B   B   B │
        └───────────┘
    Slide A so that A* lands on B*.

    Puzzle 3
            ┌───┬───────┐
            │ A*│ B   B │
    ┌───────┘   └───┐   └───┐
    │ A   A   A   A │ B   B │
    └───────────┐   └───┐   └───┐
                │ A   A │ B   B*│
                └───┐   │   ┌───┘
                    │ A │ B │
                    └───┤   │
                        │ B │
                        └───┘
    Flip A over the / diagonal, and slide it so that A* lands on B*.

    Puzzle 4
    ┌───────┐
    │ A*  A │
    └───┐   │
        │ A │
    ┌───┤   └───────┐
    │ B*│ A   A   A │
    │   └───────┐   └───┐
    │ B   B   B │ A   A │
    └───────┐   ├───────┘
            │ B │
            │   └───┐
            │ B   B │
            └───┐   │
                │ B │
                └───┘
    Flip A over the \\ diagonal, and slide it so that A* lands on B*.
    """
  with_tool(() => {
    expect run_command("make --squares 12,16 --count 2 --seed 7") == lines(expected)
  })
}
