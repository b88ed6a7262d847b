// `--avoid`, for `make` and then for `book`. damaged_lists.tests has the lists that are refused as
// damaged, and giving_up.tests has how a list bears on giving up.
import server/scenarios { CommandResult, run_command, write_file }
import ../main { bare, list_of, number_after, refusal, with_tool }
import ../maker

fn misplaced_list(name: Str) -> CommandResult {
  refusal(
    2,
    "{name} comes after --avoid: put the book's own lists first, and give each avoided list its own --avoid",
  )
}

test "make leaves out the listed shapes, any way up, and the next ones fill the count"
    with scenarios {
  older = list_of([
    "....#.. ..####. .#####. .###### ######. .##....",
    "## ##",
    "...#.. .####. #####. .####. .##### ..#### ....#.",
  ])

  expected = bare([
    "..#... ..###. .##### ###### ..#### ...### ...##.",
    "...#... ######. ####### .###.## ####... ..#....",
    "...#... #####.. .####.. .####.. ..####. ..##### .....#.",
  ])

  with_tool(() => {
    write_file("2025.txt", older)
    write_file("empty.txt", "")
    write_file("2026.txt", "..##....\n..#####.\n.#######\n##.#####\n...##.#.\n")
    lists = "--avoid 2025.txt --avoid empty.txt --avoid 2026.txt"
    expect run_command("make --seed 7 --count 3 --bare {lists}") == expected
  })
}

test "runs that are appended to the list they avoid carry on the seed's puzzles" with scenarios {
  with_tool(() => {
    var published = ""
    for _ in 0..3 {
      write_file("published", published)
      published.add(run_command("make --seed 9 --count 4 --bare --avoid published").stdout)
    }

    expect published == run_command("make --seed 9 --count 12 --bare").stdout
  })
}

test "a run with a list can be made again from its options and what it printed" with scenarios {
  request = "make --squares 12 --count 5 --avoid old {each("", "--bare")}"
  with_tool(() => {
    write_file("old", run_command("make --squares 12 --count 12 --seed 1 --bare").stdout)
    first = run_command(request)
    seed = number_after("seed ", first.stdout + first.stderr)
    expect run_command("{request} --seed {seed}") == CommandResult { stdout: first.stdout }
  })
}

test "make stops at a list that it can't read, before it names a seed" with scenarios {
  with_tool(() => {
    write_file("typo", "##\n\n#o\n")
    expect run_command("make --bare --avoid domino --avoid missing")
      == refusal(2, "\"missing\": no such file or folder")
    expect run_command("make --bare --avoid typo") == refusal(
      2,
      "typo, line 3, column 2: expected # for a square, or a period or a space for a gap",
    )

    expect run_command("make --avoid -", input: "##").exit_code == 2
  })
}

test "book names the first place of a shape that's published or repeated" with scenarios {
  expected = """
    twins: a.txt, line 7: published at 2025.txt, line 3
    twins: b.txt, line 2: repeats a.txt, line 1
    twins: b.txt, line 12: published at 2025.txt, line 3
    twins: b.txt, line 18: repeats a.txt, line 1
    """
  with_tool(() => {
    write_file("a.txt", list_of(["..#. ###. #### ##.. ##..", "..##. ##### ..### ...##"]))
    write_file("b.txt", list_of([
      "...... .#### .#### ###.. ..#..",
      "#.... ###.# ##### ##...",
      "..#. ..#. .### #### ###.",
      "..## ..## #### .### .#..",
    ]))
    write_file("2025.txt", list_of(["####", ".##.. ##### ###.. ##..."]))
    write_file("2026.txt", list_of(["..##. ##### ..### ...##"]))
    request = "book a.txt b.txt {each("", "--bare")} --avoid 2025.txt --avoid 2026.txt"
    expect run_command(request) == CommandResult { exit_code: 1, stderr: "{expected}\n" }
  })
}

test "a shape that's both published and repeated is named as published" with scenarios {
  picks = list_of([
    "#.... ##### ##### #...# ....#",
    "##.. ###. ###. #### .#.. .#..",
    "..##. ####. .#### ..### ..#..",
    "####. .##.. .##.. .##.. .####",
    "..#. ..#. #### .### .### ..##",
  ])

  published = list_of(["## ##", "..#### ###### ..###. ..#...", "##.. ###. ###. #### .#.. .#.."])

  expected = """
    twins: picks.txt, line 7: published at published.txt, line 4
    twins: picks.txt, line 20: repeats picks.txt, line 1
    twins: picks.txt, line 26: published at published.txt, line 4
    """
  with_tool(() => {
    write_file("picks.txt", picks)
    write_file("published.txt", published)
    expect run_command("book picks.txt --avoid published.txt")
      == CommandResult { exit_code: 1, stderr: "{expected}\n" }
  })
}

test "a second list after one --avoid isn't put in the book" with scenarios {
  with_tool(() => {
    write_file("picks.txt", list_of([".##.. ####. ####. .#### .##.."]))
    write_file("pub-1.txt", list_of([".#..... ###.... ####### .#####."]))
    write_file("pub-2.txt", list_of(["...##.. ..###.. ..##### ..###.. ###...."]))
    expect run_command("book picks.txt --bare --avoid pub-1.txt pub-2.txt")
      == misplaced_list("pub-2.txt")
  })
}

type BookArgument = file | dash | avoid | joined_avoid | flag | end_of_options
type BookArguments = List<BookArgument> where it.size <= 6

test "in any order of arguments, a book has just the lists that come before every --avoid" (
  arguments: BookArguments,
) with scenarios {
  // Each argument has a puzzle of its own, and standard input has the last.
  puzzles = maker.make(1, [16], none, 7).map(puzzle => "{puzzle.shape.drawing()}\n")
  var command = "book --bare", own = List<Int>(), misplaced = List<Text>()
  var has_avoid = false, has_ended = false
  for at, argument in arguments {
    if has_ended and argument is not :file | :dash { continue }
    word = match argument {
      :file => "list{at}"
      :dash => "-"
      :avoid => "--avoid list{at}"
      :joined_avoid => "--avoid=list{at}"
      :flag => "--bare"
      :end_of_options => "--"
    }

    command.add(" {word}")
    match argument {
      :file | :dash if has_avoid => misplaced.push(word)
      :file => own.push(at)
      :dash => own.push_unique(6)
      :avoid | :joined_avoid => has_avoid = true
      :flag => {}
      :end_of_options => has_ended = true
    }
  }

  if own.is_empty() { own.push(6) }
  expected = if misplaced.first() is some(name) {
    misplaced_list(name)
  } else {
    CommandResult { stdout: own.map(at => puzzles[at]).join("") }
  }

  with_tool(() => {
    for at in 0..arguments.size { write_file("list{at}", puzzles[at]) }
    expect run_command(command, input: puzzles[6]) == expected
  })
}
