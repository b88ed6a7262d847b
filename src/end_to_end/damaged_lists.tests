// An avoided list that holds a shape with no solution stops both `make` and `book`.
import server/scenarios { CommandResult, run_command, write_file }
import ../main { list_of, refusal, with_tool }
import ../model

fn damaged_list(place: Str) -> CommandResult {
  refusal(2, "{place}: no solution, so the list may be damaged")
}

test "a list in which two drawings have run together is refused" with scenarios {
  (first, second) = (".##.. ####. ####. .#### .##..", ".#..... ###.... ####### .#####.")
  joined = "{first}{each(" ", " ..... ")}{second}"
  command = each("book picks.txt --bare", "book picks.txt", "make --bare", "make")
  with_tool(() => {
    write_file("picks.txt", list_of([first, second]))
    write_file("published.txt", list_of(["...##. ###### #####. ##.... .#....", joined]))
    expect run_command("{command} --avoid published.txt") == damaged_list("published.txt, line 7")
  })
}

test "one damaged shape among good shapes and lists stops make" with scenarios {
  older = list_of([
    "....#.. ..####. .#####. .###### ######. .##....",
    "###",
    "...#.. .####. #####. .####. .##### ..#### ....#.",
  ])

  with_tool(() => {
    write_file("2025.txt", older)
    write_file("empty.txt", "")
    write_file("2026.txt", "..##....\n..#####.\n.#######\n##.#####\n...##.#.\n")
    lists = "--avoid 2025.txt --avoid empty.txt --avoid 2026.txt"
    expect run_command("make --seed 7 --count 3 --bare {lists}") == damaged_list("2025.txt, line 8")
  })
}

test "every list is read before an avoided one is searched for damage" with scenarios {
  with_tool(() => {
    write_file("old", "###\n")
    expect run_command(each("make --avoid old --avoid missing", "book missing --avoid old"))
      == refusal(2, "\"missing\": no such file or folder")
  })
}

test "a book with no shapes is reported ahead of damage" with scenarios {
  with_tool(() => {
    write_file("published.txt", "###\n")
    expect run_command("book --avoid published.txt", input: "....\n\n")
      == refusal(2, "there are no shapes for the book: write # for each square")
  })
}

test "damage is reported ahead of a book's published and repeated shapes" with scenarios {
  with_tool(() => {
    write_file("a.txt", list_of(["..#. ###. #### ##.. ##..", "..##. ##### ..### ...##"]))
    write_file("b.txt", list_of([
      "...... .#### .#### ###.. ..#..",
      "#.... ###.# ##### ##...",
      "..#. ..#. .### #### ###.",
      "..## ..## #### .### .#..",
    ]))
    write_file("2025.txt", list_of(["###", ".##.. ##### ###.. ##..."]))
    write_file("2026.txt", list_of(["..##. ##### ..### ...##"]))
    request = "book a.txt b.txt {each("", "--bare")} --avoid 2025.txt --avoid 2026.txt"
    expect run_command(request) == damaged_list("2025.txt, line 1")
  })
}

// A puzzle, a shape with several solutions, and one with an obvious cut.
table Listed | drawing: Str {
  puzzle     | "###\n###\n..#\n..#\n"
  block      | "##\n##\n"
  mirrored   | "####\n.##.\n"
}

type Damage = unharmed | no_blank_line | periods | rule_above | spaced_out | cut_short
type Archive = List<(Listed, Damage)> where it.size <= 4

test "avoided lists are refused at the first shape that the model can't cut, and only then" (
  archive: Archive,
  is_book: Bool,
) with scenarios {
  var lists: List<Text> = ["", ""]
  for at, (listed, damage) in archive {
    drawing = listed.drawing
    lists[at / 2].add(match damage {
      :unharmed => "{drawing}\n"
      :no_blank_line => "{drawing}"
      :periods => "{drawing}....\n"
      :rule_above => "####\n{drawing}\n"
      :spaced_out => "{drawing.replace("#", "# ")}\n"
      :cut_short => "{drawing.first_bytes(drawing.size - 3)}\n\n"
    })
  }

  var damaged = List<Text>()
  for number, list in lists {
    var line = 1
    for drawing in list.split_text("\n\n") {
      places = model.places_in(drawing)
      if places.first() is some((top, _)) and model.solutions_by_growing(places).is_empty() {
        damaged.push("list{number}, line {line + top}")
      }

      line += drawing.count("\n") + 2
    }
  }

  command = if is_book { "book picks" } else { "make --seed 1" }
  with_tool(() => {
    write_file("picks", list_of([".##.. ####. ####. .#### .##.."]))
    for number, list in lists { write_file("list{number}", list) }
    expected = if damaged.first() is some(place) {
      damaged_list(place)
    } else {
      run_command(command)
    }

    expect run_command("{command} --avoid list0 --avoid list1") == expected
  })
}
