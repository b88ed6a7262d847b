// `twins solve`, and how it and `twins hint` read a shape.
import server/scenarios { CommandResult, run_command, write_file }
import ../main { hook, lines, refusal, with_tool }

test "a shape comes from a file or from standard input" with scenarios {
  with_tool(() => {
    from_file = run_command("solve domino")
    expect from_file.exit_code == 0 and not from_file.stdout.is_empty()
    expect run_command("solve", input: "##\n") == from_file
    expect run_command("solve -", input: "##\n") == from_file
  })
}

test "input that isn't a shape is refused" with scenarios {
  with_tool(() => {
    expect run_command("solve missing") == refusal(2, "\"missing\": no such file or folder")
    expect run_command("solve", input: "..\n")
      == refusal(2, "the drawing has no squares: write # for each one")
    expect run_command("solve", input: "##\n\n##\n")
      == refusal(2, "line 3: a second shape begins here, but give one at a time")
    expect run_command("solve", input: "##\n#é\n")
      == refusal(2, "line 2, column 2: expected # for a square, or a period or a space for a gap")
  })
}

test "two shapes aren't solved as one, though the line between them has spaces" with scenarios {
  with_tool(() => {
    expect run_command(each("solve", "hint"), input: "  ###\n  .#.\n  \n  ###\n  .#.\n")
      == refusal(2, "line 4: a second shape begins here, but give one at a time")
  })
}

test "a unique solution is drawn and described" with scenarios {
  expected = """
    Unique solution. Every possible movement was checked.
    Grade: easy, 1 guess.

    ┌───────────┐
    │ A*  A   A │
    │   ┌───────┤
    │ A │ B   B*│
    └───┴───┐   │
            │ B │
            │   │
            │ B │
            └───┘
    Give A a quarter turn clockwise, and slide it so that A* lands on B*.
    """
  with_tool(() => { expect run_command("solve", input: hook) == lines(expected) })
}

test "several solutions are all shown" with scenarios {
  expected = """
    2 solutions. Every possible movement was checked.

    ┌───┬───┐
    │ A*│ B*│
    │   │   │
    │ A │ B │
    └───┴───┘
    Slide A so that A* lands on B*.

    ┌───────┐
    │ A*  A │
    ├───────┤
    │ B*  B │
    └───────┘
    Slide A so that A* lands on B*.
    """
  with_tool(() => {
    expect run_command("solve", input: "##\n##") == lines(expected)
  })
}

test "--max limits the solutions that are shown, here of a shape with a hole" with scenarios {
  expected = """
    More than 2 solutions. Raise --max to see others.

    ┌───────────┐
    │ A*  A   A │
    │   ┌───┬───┤
    │ A │   │ B │
    ├───┴───┘   │
    │ B   B   B*│
    └───────────┘
    Give A a half turn, and slide it so that A* lands on B*.

    ┌───────────┐
    │ A*  A   A │
    ├───┬───┐   │
    │ B │   │ A │
    │   └───┴───┤
    │ B   B   B*│
    └───────────┘
    Give A a half turn, and slide it so that A* lands on B*.
    """
  with_tool(() => {
    write_file("ring.txt", "###\n#.#\n###\n")
    expect run_command("solve ring.txt --max 2") == lines(expected)
  })
}

test "showing only one solution doesn't make it unique" with scenarios {
  with_tool(() => {
    shown = run_command("solve --max 1", input: "##\n##").stdout
    expect shown.starts_with("More than 1 solution. Raise --max to see others.\n")
    expect shown.count("lands on") == 1
    expect run_command("solve --max 0") == refusal(2, "--max must be at least 1 (see --help)")
  })
}

test "a shape that can't be cut exits with 1" with scenarios {
  stdout = "No solution. Every possible movement was checked.\n"
  input = each("###\n.#.", ".#..\n####\n.#..\n.##.\n")
  with_tool(() => {
    expect run_command("solve", input) == CommandResult { exit_code: 1, stdout }
  })
}

test "a shape whose cut halves its rows is still solved, graded and hinted at" with scenarios {
  input = ".####.\n..####\n.####.\n.####.\n####..\n####..\n"
  expected = """
    Unique solution. Every possible movement was checked.
    Grade: hard, 33 guesses.

        ┌───────┬───────┐
        │ A*  A │ B*  B │
        └───┐   └───┐   └───┐
            │ A   A │ B   B │
        ┌───┘   ┌───┘   ┌───┘
        │ A   A │ B   B │
        │       │       │
        │ A   A │ B   B │
    ┌───┘   ┌───┘   ┌───┘
    │ A   A │ B   B │
    │       │       │
    │ A   A │ B   B │
    └───────┴───────┘
    Slide A so that A* lands on B*.
    """
  with_tool(() => {
    expect run_command("solve", input) == lines(expected)
    expect run_command("hint", input)
      == lines("Hint 1: One piece slides onto the other, without turning.")
  })
}
