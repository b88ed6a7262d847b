// When `make` gives up, and what it says. Making such a run again is in seeds.tests.
import server/scenarios { CommandResult, run_command, write_file }
import ../main { bare, list_of, refusal, with_tool }

fn gave_up(progress: Str) -> CommandResult {
  refusal(1, "found {progress}, then none in 5000 tries: try another size, grade or count")
}

test "a run that finds too few puzzles prints none, and names its count and seed" with scenarios {
  (options, progress) = each(
    ("--squares 12 --count 30 --seed 4", "25 of 30 puzzles with seed 4"),
    ("--squares 8 --count 4 --seed 1", "2 of 4 puzzles with seed 1"),
    ("--squares 8 --grade hard --seed 2", "0 of 1 puzzle with seed 2"),
  )

  with_tool(() => { expect run_command("make {options}") == gave_up(progress) })
}

test "with several sizes, giving up names the first that falls short" with scenarios {
  (options, progress) = each(
    ("--squares 24,12,8 --count 30", "25 of 30 puzzles of 12 squares"),
    ("--squares 16,10 --bare", "0 of 1 puzzle of 10 squares"),
    ("--squares 12,12 --count 20", "5 of 20 puzzles of 12 squares"),
    ("--squares 12,12 --count 13", "12 of 13 puzzles of 12 squares"),
  )

  with_tool(() => {
    expect run_command("make {options} --seed 4") == gave_up("{progress} with seed 4")
  })
}

test "listed puzzles don't make the search give up" with scenarios {
  listed = list_of([
    ".##.. ####. .###. ..##. ..### ..##.",
    "...## .#### .#### ####. .##..",
    "...### ..#### #####. ####..",
    ".##... ###### .##### ....## ....#.",
    "....##. ..##### ######. .###...",
    ".#..... ######. ####### ....##.",
  ])

  with_tool(() => {
    write_file("old.txt", listed)
    expect run_command("make --squares 16 --grade medium --seed 3 --bare --avoid old.txt")
      == bare(["...#. ...## ..### .#### ####. .##.."])
  })
}

test "giving up counts only the unlisted puzzles, which can then be made" with scenarios {
  listed = list_of([
    "..#. ###. #### ##.. ##..",
    "..#. ..#. .### #### ###.",
    ".##. ..#. .##. .### ####",
    "##.. .### .### ###. ..#.",
    ".#.... .###.. ###### ..##..",
    ".## .## ### ### ##.",
    ".#### .##.. .##.. ####.",
    ".#... .#... ####. ####. ...##",
    "..#. .### .##. .### ###.",
    "#### #### .#.. .#.. .##.",
    "...#. ..##. ..### .#### ##...",
    "..#.. ..### ..##. ####. ..##.",
    ".##. #### ###. ##.. .#..",
    "..###. ###### ...##. ....#.",
    "..#. ..## #### #### .#..",
    "#.... ##### ####. #..#.",
    ".##.. .###. ####. ..###",
    "...#. .###. ##### ..###",
    "...# .### .##. .##. ###. ..#.",
    "....## ..###. #####. ...##.",
    "...##. ###### .####.",
    "##### ####. #..#. #....",
    "#... ##.. .### .### .##. ..#.",
    ".#... ##### ###.# ##...",
    "##### ###.# ##... .#...",
    "##.. .#.. ##.. ###. ####",
  ])

  with_tool(() => {
    write_file("old.txt", listed)
    request = "make --squares 12 --seed 4 --avoid old.txt"
    expect run_command("{request} --count 3") == gave_up("2 of 3 puzzles with seed 4")
    expect run_command("{request} --count 2").stdout.count("lands on") == 2
  })
}
