// `twins hint`.
import server/scenarios { run_command }
import ../main { hook, lines, refusal, with_tool }

test "each level adds a hint" with scenarios {
  first = "Hint 1: One piece is a quarter turn from the other."
  second = "Hint 2: The square at row 1, column 1 matches the one at row 2, column 3."
  third = """
    Hint 3: Each piece begins like this.
    ┌───────────┐
    │ A*  A   · │
    │           │
    │ ·   ·   B*│
    └───────┐   │
            │ B │
            │   │
            │ · │
            └───┘
    """
  with_tool(() => {
    expect run_command("hint", input: hook) == lines(first)
    expect run_command("hint --level 2", input: hook) == lines("{first}\n{second}")
    expect run_command("hint --level 3", input: hook) == lines("{first}\n{second}\n{third}")
    expect run_command("hint --level 4", input: hook).exit_code == 2
  })
}

test "a hint counts from the shape's own corner, whatever its margin" with scenarios {
  with_tool(() => {
    expect run_command("hint --level 3", input: "\n.....\n..###\n  ###\n....#\n    #.\n.\n")
      == run_command("hint --level 3", input: hook)
  })
}

test "hints pass over CR LF, and over blank rows and gaps around the shape" with scenarios {
  input = "\r\n....\r\n  ####..\r\n  ..#...\r\n  ..##..\r\n  ..####\r\n  ..###.\r\n  ..#...\r\n  ..#...\r\n"
  expected = """
    Hint 1: One piece is a quarter turn from the other.
    Hint 2: The square at row 1, column 1 matches the one at row 7, column 3.
    Hint 3: Each piece begins like this.
    ┌───────────────┐
    │ A*  A   A   · │
    └───────┐   ┌───┘
            │ · │
            │   └───┐
            │ ·   · │
            │       └───────┐
            │ ·   ·   ·   · │
            │           ┌───┘
            │ B   ·   · │
            │   ┌───────┘
            │ B │
            │   │
            │ B*│
            └───┘
    """
  with_tool(() => {
    expect run_command("hint --level 3", input) == lines(expected)
  })
}

test "hints need exactly one solution" with scenarios {
  with_tool(() => {
    expect run_command("hint", input: "###")
      == refusal(1, "the shape has no solution, so there are no hints")
    expect run_command("hint", input: each("##\n##", ".#..\n.###\n###.\n..#.\n"))
      == refusal(1, "the shape has several solutions, and hints need it to have one")
  })
}
