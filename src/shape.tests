expect Shape.parse("##.\n.##\n").drawing() == "##.\n.##\n"
expect Shape.parse(".#\n##").anchor() == Square { row: 0, column: 1 }
expect Shape.parse("") fails :no_squares
expect Shape.parse("..\n  \n") fails :no_squares
expect Shape.parse("##\n#x\n") fails :unknown_symbol(2, 2)
expect Shape.parse("##\n\n##\n") fails :second_shape(3)
expect Shape.parse("##\n.\n##\n").height == 3

test "margins, spaces, ragged lines and CR LF don't change a shape" {
  expect Shape.parse("\r\n...\r\n  # #..\r\n  ###\r\n  #\r\n\r\n").drawing() == "#.#\n###\n#..\n"
}

table Line | symbols: Str {
  empty    | ""
  gaps     | " ."
  one      | "#"
  two      | " #.#"
}

fn reading_of(lines: [Text], ending: Str) -> Text {
  Shape.parse(lines.join(ending)).drawing() catch error { "{error}" }
}

test "what can't be seen doesn't change how a drawing is read" (
  lines: List<(Line, u8)>,
  has_cr: Bool,
) {
  plain = lines.map(((line, _)) => "{line.symbols}")
  padded = lines.map(((line, spaces)) => line.symbols + " ".repeat(spaces))
  expect reading_of(padded, if has_cr { "\r\n" } else { "\n" }) == reading_of(plain, "\n")
}

test "a drawing reads back as the same shape" (places: List<(i8, i8)>) {
  shape = Shape.of(places.map(((row, column)) => Square { row, column })) else return
  expect shape.size() == Set.of(places).size
  expect Shape.parse(shape.drawing()).squares.keys() == shape.squares.keys()
}

test "squares in any order, and with repeats, come out in reading order from the corner" {
  places = [(7, -2), (5, 0), (5, -1), (7, -2), (6, -3)]
  shape = Shape.of(places.map(((row, column)) => Square { row, column })) else panic("it has some")
  expect shape.squares.map(square => (square.row, square.column))
    == [(0, 2), (0, 3), (1, 0), (2, 1)]
  expect shape.height == 3 and shape.width == 4
}
