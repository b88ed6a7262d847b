// Grades a puzzle by how much guessing it needs.
//
// The squares follow once the movement is known, so what a person has to guess is the movement.
// Most wrong ones fail at a glance. The ones that cost time are the false leads, whose forced
// squares make two connected twins that cover most of the shape, but not all of it.
import ./grid { Square }
import ./movement { Movement, Turn }
import ./piece { Piece }
import ./shape { Shape }

// From the easiest to the hardest.
pub type Grade = easy | medium | hard

pub table grade_for(guesses: Int) -> Grade {
  ..=9    => :easy
  10..=19 => :medium
  else    => :hard
}

// The guesses of someone who follows every false lead, and then the right one. A movement and its
// reverse are the same guess.
pub fn count_guesses(shape: Shape) -> Int { count_within(shape, none) }

// This is much quicker than counting the guesses of a large shape, which may have thousands.
pub fn is_harder_than(shape: Shape, grade: Grade) -> Bool {
  // Nothing is harder than hard, so that needs no count.
  grade != :hard and are_too_many(count_within(shape, grade), grade)
}

fn are_too_many(guesses: Int, grade: Grade) -> Bool { Int(grade_for(guesses)) > Int(grade) }

// Counts the guesses. Given a grade as a limit, it stops as soon as they're too many for it.
fn count_within(shape: Shape, limit: Grade?) -> Int {
  var leads = Set<Movement>()
  for turn in Turn.all {
    for movement in candidates(shape, turn) {
      if leads.has(movement.reverse()) { continue }
      size = largest_piece(shape, movement)
      if is_convincing(shape, size) and 2 * size < shape.size() { leads.add(movement) }
      if limit is some(grade) and are_too_many(leads.size + 1, grade) { return leads.size + 1 }
    }
  }

  leads.size + 1
}

// Whether two pieces of this size could be taken for the solution. They have to cover three
// quarters of the shape, and be too large to take in at a glance.
fn is_convincing(shape: Shape, piece_size: Int) -> Bool {
  piece_size >= 7 and 4 * (2 * piece_size) >= 3 * shape.size()
}

// Returns the movements with this turn that keep enough squares inside the shape to be convincing.
// It counts for one distance down at a time, since a thin shape has too many movements to hold.
fn candidates(shape: Shape, turn: Turn) -> List<Movement> {
  rows = shape.squares.keys().group_by(square => square.row)
  turned_rows = shape.squares.map(square => turn.apply(square)).group_by(square => square.row)
  var downs = Set<Int>(), movements = List<Movement>()
  for row, _ in rows {
    for turned_row, _ in turned_rows { downs.add(row - turned_row) }
  }

  for down in downs {
    var kept = Map<Int, Int>()
    for row, sources in turned_rows {
      targets = rows.get(row + down) else continue
      for from in sources {
        for to in targets { kept.increment(to.column - from.column) }
      }
    }

    for right, count in kept {
      if is_convincing(shape, count) { movements.push(Movement { turn, down, right }) }
    }
  }

  movements
}

// Returns the size of the largest connected piece among the squares that a movement pairs off.
fn largest_piece(shape: Shape, movement: Movement) -> Int {
  paired = paired_squares(shape, movement)
  var seen = Set<Square>(), largest = 0
  for start in paired {
    if seen.has(start) { continue }
    var piece = Piece(start)
    piece.spread(paired, movement)
    largest = max(largest, piece.size())
    seen.add_all(piece.squares)
  }

  largest
}

// Returns the squares that could be in piece A. It follows the chains as the solver does, but where
// a square has no twin, it leaves that one out and goes on.
fn paired_squares(shape: Shape, movement: Movement) -> Set<Square> {
  has_twins = shape.squares.filter(square => {
    twin = movement.apply(square)
    twin != square and shape.has(twin)
  })

  if movement.is_own_reverse() { return has_twins }

  var paired = Set<Square>()
  for start in has_twins {
    if shape.has(movement.undo(start)) { continue }
    var square = start
    while has_twins.has(square) {
      paired.add(square)
      square = movement.apply(movement.apply(square))
    }
  }

  paired
}
