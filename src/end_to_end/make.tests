// What `make` prints for one size, and the obvious cuts that it passes over.
import server/scenarios { run_command }
import ../main { bare, with_tool }

test "a booklet agrees with what solve and hint say of its shapes" with scenarios {
  with_tool(() => {
    request = "make --seed 5 --squares 20 --grade medium --count 2"
    booklet = run_command(request).stdout
    (puzzles, some(rest)) = booklet.cut_text("\nHINTS\n") else panic("it has hints")
    (all_hints, some(solutions)) = rest.cut_text("\nSOLUTIONS\n") else panic("it has solutions")
    expect puzzles.starts_with("PUZZLES (seed 5)\n") and puzzles.count("·") == 40

    drawings = run_command("{request} --bare").stdout.split_text("\n\n").map(part => "{part}")
    expect drawings.size == 3 and drawings[2].is_empty()
    for index, drawing in drawings[..2] {
      title = "Puzzle {index + 1}"
      solved = run_command("solve", input: drawing).stdout
      (heading, some(solution)) = solved.cut_text(".\n\n") else panic("it has a solution")
      (_, some(guesses)) = heading.cut_text("Grade: medium, ") else panic("it's medium")
      expect puzzles.contains("{title}: unique, medium, {guesses}\n")
      expect all_hints.contains("{title}\n{run_command("hint --level 3", input: drawing).stdout}")
      expect solutions.contains("{title}\n{solution}")
    }
  })
}

// These seeds first grow a cut that halves 6 of 6 rows, 7 of 7 columns, 6 of 6 rows (some with
// gaps), and 5 of 7 rows.
test "make passes over a shape whose cut halves its rows or its columns" with scenarios {
  (options, next) = each(
    ("--squares 24 --grade hard --seed 37", "####... ####### ####### .######"),
    ("--squares 24 --seed 175", ".###.... ####.... .###.... ####.... .####### .#.#.#.."),
    ("--squares 30 --seed 63", "...#. .###. .###. .#### .#### ##### ##### ..#.. .##.. .##.."),
    ("--squares 24 --seed 646", "....#. ...### ..#### .####. .###.. ###... ###... ##.... .#...."),
  )

  with_tool(() => { expect run_command("make {options} --bare") == bare([next]) })
}

test "make keeps a shape whose cut halves 4 of its 6 columns" with scenarios {
  with_tool(() => {
    expect run_command("make --squares 24 --seed 277 --bare")
      == bare(["....## .#.##. ####.. ####.. .####. ..#### ..##.. ..#..."])
  })
}

test "a hard booklet has no halving or diagonal cut, and is still full" with scenarios {
  expected = bare([
    "..##### ..####. ..####. ..####. .####.. .####.. #####..",
    "..#..... .####... #####... #######. ..###### ..#####. ....##..",
    "....##.. ....#### ...##### .####### #######. .####... ...#....",
    "..##. ##### ####. .#### ##### .#### .#### .##..",
    "....###. #######. ######## .####### ####...#",
    "...##... ######## #######. .######. .######. .#......",
    ".##... .####. .####. .####. #####. .##### .##### .#....",
    "##### ##### ##### ####. ####. ####. ###..",
    "######. ####### ####### ####### .###...",
    "....### ####### ####### ####### #####.. ..#....",
    ".......# ....#### ######## #######. #######. .###....",
    "...#.... .###.... ######.. ######## ..###### ....#### ....##..",
  ])

  with_tool(() => {
    expect run_command("make --count 12 --squares 30 --grade hard --seed 7 --bare") == expected
  })
}
