import ./model { Place }

fn reading_of(text: Str) -> List<(Int, Text)> {
  parse("list", text).map(entry => (entry.line, entry.shape.drawing()))
}

expect reading_of("") == []
expect reading_of("\n  \n...\n\n. .") == []
expect reading_of("##\n\n\n  \n.#\n##") == [(1, "##\n"), (5, ".#\n##\n")]
expect reading_of("\u{feff}##\r\n \r\n#\r\n") == [(1, "##\n"), (3, "#\n")]
expect parse("list", "#\n\n....\n  ##\n")[1].place() == "list, line 4"

test "a row of periods doesn't end a drawing" {
  expect reading_of("#\n.\n#\n") == [(1, "#\n.\n#\n")]
}

test "an unknown symbol is placed in the whole list, even in a drawing with no squares" {
  expect parse("list", "##\n\n###\n#x#\n") fails UnknownSymbol { line: 4, column: 2 }
  expect parse("list", "##\n\n..o\n") fails UnknownSymbol { line: 3, column: 3 }
  expect parse("list", "##\n\t\n##\n") fails UnknownSymbol { line: 2, column: 1 }
}

table Line | symbols: Str {
  empty    | ""
  spaces   | "   "
  gaps     | " ."
  one      | "#"
  two      | " #.#"
}

test "a list gives the model's shapes, in order, each at the line of its first square" (
  lines: List<Line>,
  has_cr: Bool,
) {
  var expected: List<List<Place>> = [[]]
  for row, line in lines {
    if line is :empty | :spaces { expected.push([]) }
    last = expected.size - 1
    for (_, column) in model.places_in(line.symbols) { expected[last].push((row, column)) }
  }

  expected.retain(places => not places.is_empty())
  text = lines.map(line => line.symbols).join(if has_cr { "\r\n" } else { "\n" })
  expect reading_of(text).map(((line, drawing)) => (line, model.places_in(drawing)))
    == expected.map(places => (places[0].0 + 1, model.in_corner(places)))
}
