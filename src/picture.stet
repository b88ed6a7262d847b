// Draws shapes and cuts with box-drawing characters, so that the squares look square.
import ./cut { Cut }
import ./grid { Square }
import ./shape { Shape }

// A wall is drawn wherever two regions meet.
type Region = outside | uncut | piece_a | piece_b

const unlabeled = "· "

// Draws the uncut shape.
pub fn of_shape(shape: Shape) -> Text { draw(shape, _ => :uncut, _ => unlabeled) }

// Draws both pieces, and the cut between them.
pub fn of_cut(shape: Shape, cut: Cut) -> Text {
  twins = cut.piece.squares.map(square => cut.movement.apply(square))
  labels = label_twins(cut.piece.squares.keys(), twins)
  draw(
    shape,
    square => if cut.piece.has(square) { :piece_a } else { :piece_b },
    square => labels.get(square) else panic("a cut uses every square"),
  )
}

// Draws the uncut shape, with letters on some squares of piece A and on their twins.
pub fn of_beginning(shape: Shape, in_a: [Square], in_b: [Square]) -> Text {
  labels = label_twins(in_a, in_b)
  draw(shape, _ => :uncut, square => labels.get(square) else unlabeled)
}

// The first square of each list gets a star. Those are the anchor and its twin.
fn label_twins(in_a: [Square], in_b: [Square]) -> Map<Square, Text> {
  var labels = Map<Square, Text>()
  for at, square in in_a {
    labels[square] = if at == 0 { "A*" } else { "A " }
  }

  for at, square in in_b {
    labels[square] = if at == 0 { "B*" } else { "B " }
  }

  labels
}

// `region` and `label` are only asked about the shape's own squares. A label is two columns wide.
fn draw(shape: Shape, region: fn(Square) -> Region, label: fn(Square) -> Text) -> Text {
  var picture = ""
  for row in 0..=shape.height {
    // Each square draws its top left corner, its top and its left side.
    var tops = "", middles = ""
    for column in 0..=shape.width {
      square = Square { row, column }
      around = [(-1, -1), (-1, 0), (0, -1), (0, 0)].map(((down, right)) => {
        near = Square { row: row + down, column: column + right }
        if shape.has(near) { region(near) } else { Region.outside }
      })

      [above_left, above, left, here] = around else panic("a corner has four squares")
      tops.add(corner(above_left != above, left != here, above_left != left, above != here))
      tops.add(if above != here { "───" } else { "   " })
      middles.add(if left != here { "│ " } else { "  " })
      middles.add(if shape.has(square) { label(square) } else { "  " })
    }

    picture.add("{tops.trim_end()}\n")
    if row < shape.height { picture.add("{middles.trim_end()}\n") }
  }

  picture
}

// Joins the walls that meet at a corner. A wall never ends by itself.
table corner(up: Bool, down: Bool, left: Bool, right: Bool) -> Str {
  true  | true  | true  | true  => "┼"
  true  | true  | true  | false => "┤"
  true  | true  | false | true  => "├"
  true  | true  | false | false => "│"
  true  | false | true  | true  => "┴"
  true  | false | true  | false => "┘"
  true  | false | false | true  => "└"
  false | true  | true  | true  => "┬"
  false | true  | true  | false => "┐"
  false | true  | false | true  => "┌"
  false | false | true  | true  => "─"
  _     | _     | _     | _     => " "
}
