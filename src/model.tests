// A slow and obvious solver, written from the spec's words. It tries every way to color the
// squares, and shares no code with the real one.

// A row and a column.
pub type Place = (Int, Int)

pub fn places_in(drawing: Str) -> List<Place> {
  var places = List<Place>()
  for row, line in drawing.lines() {
    for column, symbol in line.bytes {
      if symbol == '#' { places.push((row, column)) }
    }
  }

  places
}

// Returns each solution as its piece that has the first place, all in sorted order.
pub fn all_solutions(places: [Place]) -> List<List<Place>> {
  var solutions = List<List<Place>>()
  for colors in 1..(1 << places.size) by 2 {
    if 2 * u64(colors).count_ones() != places.size { continue }
    var first = List<Place>(), second = List<Place>()
    for index, place in places {
      if (colors >> index) & 1 == 1 { first.push(place) } else { second.push(place) }
    }

    if are_twins(first, second) { solutions.push(first) }
  }

  solutions.sorted()
}

pub fn are_twins(first: [Place], second: [Place]) -> Bool {
  is_in_one_piece(first) and is_in_one_piece(second) and have_same_shape(first, second)
}

pub fn is_in_one_piece(places: [Place]) -> Bool {
  var reached: List<Place> = [places[0]], done = 0
  while done < reached.size {
    (row, column) = reached[done]
    for place in places {
      if (place.0 - row).abs() + (place.1 - column).abs() == 1 { reached.push_unique(place) }
    }

    done += 1
  }

  reached.size == places.size
}

pub fn have_same_shape(first: [Place], second: [Place]) -> Bool {
  layouts(first).has(in_corner(second))
}

// Returns the eight ways to lay some places down.
pub fn layouts(places: [Place]) -> List<List<Place>> {
  var all = List<List<Place>>(), turned = copy places
  for _ in 0..4 {
    turned = turned.map(((row, column)) => (column, -row))
    all.push(in_corner(turned))
    all.push(in_corner(turned.map(((row, column)) => (row, -column))))
  }

  all
}

pub fn in_corner(places: [Place]) -> List<Place> {
  top = places.map(place => place.0).min() else return []
  left = places.map(place => place.1).min() else return []
  places.map(((row, column)) => (row - top, column - left)).sorted()
}
