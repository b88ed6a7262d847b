// A slow, plain model of the program, written from the words of SPEC.md and README.md. It solves
// shapes, finds holes, obvious cuts and near copies, and counts guesses. It shares no code with the
// program, so that one slip can't change both.

// A row and a column.
pub type Place = (Int, Int)

pub fn places_in(drawing: Str) -> List<Place> {
  var places = List<Place>()
  for row, line in drawing.lines() {
    for column, symbol in line.bytes {
      if symbol == '#' { places.push((row, column)) }
    }
  }

  places
}

// Tries every way to color the places. Returns each solution as its piece that has the first place,
// all in sorted order.
pub fn all_solutions(places: [Place]) -> List<List<Place>> {
  var solutions = List<List<Place>>()
  for colors in 1..(1 << places.size) by 2 {
    if 2 * u64(colors).count_ones() != places.size { continue }
    var first = List<Place>(), second = List<Place>()
    for index, place in places {
      if (colors >> index) & 1 == 1 { first.push(place) } else { second.push(place) }
    }

    if are_twins(first, second) { solutions.push(first) }
  }

  solutions.sorted()
}

pub fn are_twins(first: [Place], second: [Place]) -> Bool {
  is_in_one_piece(first) and is_in_one_piece(second) and have_same_shape(first, second)
}

pub fn is_in_one_piece(places: [Place]) -> Bool {
  var reached: List<Place> = [places[0]], done = 0
  while done < reached.size {
    (row, column) = reached[done]
    for place in places {
      if (place.0 - row).abs() + (place.1 - column).abs() == 1 { reached.push_unique(place) }
    }

    done += 1
  }

  reached.size == places.size
}

pub fn have_same_shape(first: [Place], second: [Place]) -> Bool {
  layouts(first).has(in_corner(second))
}

// Returns the eight ways to lay some places down.
pub fn layouts(places: [Place]) -> List<List<Place>> {
  var all = List<List<Place>>(), turned = copy places
  for _ in 0..4 {
    turned = turned.map(((row, column)) => (column, -row))
    all.push(in_corner(turned))
    all.push(in_corner(turned.map(((row, column)) => (row, -column))))
  }

  all
}

pub fn in_corner(places: [Place]) -> List<Place> {
  top = places.map(place => place.0).min() else return []
  left = places.map(place => place.1).min() else return []
  places.map(((row, column)) => (row - top, column - left)).sorted()
}

// Returns the same as `all_solutions`, but only tries the connected pieces, so that it can manage
// 24 squares.
pub fn solutions_by_growing(places: [Place]) -> List<List<Place>> {
  touching = places.map(place => {
    var bits = 0
    for index, other in places {
      if do_touch(place, other) { bits |= 1 << index }
    }

    bits
  })

  var solutions = List<List<Place>>()

  // Each has a bit for the places that are in the piece, that touch it and that are ruled out.
  var pieces: List<(Int, Int, Int)> = [(1, touching[0], 0)]
  while pieces.pop() is some((taken, around, refused)) {
    choices = around & ~taken & ~refused
    if 2 * u64(taken).count_ones() == places.size {
      var first = List<Place>(), second = List<Place>()
      for index, place in places {
        if (taken >> index) & 1 == 1 { first.push(place) } else { second.push(place) }
      }

      if box_sides(first) == box_sides(second) and are_twins(first, second) {
        solutions.push(first)
      }
    } else if choices != 0 {
      next = Int(u64(choices).trailing_zeros())
      pieces.push((taken, around, refused | (1 << next)))
      pieces.push((taken | (1 << next), around | touching[next], refused))
    }
  }

  solutions.sorted()
}

fn do_touch(a: Place, b: Place) -> Bool { (a.0 - b.0).abs() + (a.1 - b.1).abs() == 1 }

// Returns the top, left, bottom and right of some places.
fn bounds(places: [Place]) -> (Int, Int, Int, Int) {
  var top = places[0].0, left = places[0].1, bottom = top, right = left
  for (row, column) in places {
    top = min(top, row)
    left = min(left, column)
    bottom = max(bottom, row)
    right = max(right, column)
  }

  (top, left, bottom, right)
}

// Returns the sides of the box around some places, with the shorter one first.
fn box_sides(places: [Place]) -> (Int, Int) {
  (top, left, bottom, right) = bounds(places)
  (min(bottom - top, right - left), max(bottom - top, right - left))
}

// Whether some gap can't be reached from outside, through the edges of other gaps.
pub fn has_hole(places: [Place]) -> Bool {
  (top, left, bottom, right) = bounds(places)
  var gaps = List<Place>()
  for row in top - 1..=bottom + 1 {
    for column in left - 1..=right + 1 {
      if not places.has((row, column)) { gaps.push((row, column)) }
    }
  }

  not is_in_one_piece(gaps)
}

pub fn is_symmetric(places: [Place]) -> Bool { Set.of(layouts(places)).size < 8 }

// Returns twice the middle of each edge between a piece and the rest of a shape.
pub fn seam(places: [Place], first: [Place]) -> List<Place> {
  first.flat_map(a => {
    places.filter(b => do_touch(a, b) and not first.has(b)).map(b => (a.0 + b.0, a.1 + b.1))
  })
}

// Returns how many of a seam's edges are on its best line. An odd number is on a line of the grid.
pub fn most_in_line(edges: [Place]) -> Int {
  edges
      .map(((y, x)) => edges.count(edge => if y % 2 == 1 { edge.0 == y } else { edge.1 == x }))
      .max()
    else 0
}

// Returns how many of a shape's rows read like AABB or BBAA, and how many rows it has.
pub fn halved_rows(places: [Place], first: [Place]) -> (Int, Int) {
  var rows = Map<Int, Text>()
  for place in places.sorted() {
    rows.get_or_insert(place.0, "").push(if first.has(place) { 'A' } else { 'B' })
  }

  halved = rows.count((_, letters) => {
    (a, b) = ("A".repeat(letters.size / 2), "B".repeat(letters.size / 2))
    letters == a + b or letters == b + a
  })

  (halved, rows.size)
}

pub fn halved_columns(places: [Place], first: [Place]) -> (Int, Int) {
  halved_rows(places.map(((y, x)) => (x, y)), first.map(((y, x)) => (x, y)))
}

pub fn is_halving(places: [Place], first: [Place]) -> Bool {
  [halved_rows(places, first), halved_columns(places, first)].any(
    ((halved, all)) => F64(halved) > F64(2 * all) / 3.0
  )
}

// Returns how many of a seam's edges are off its best staircase. The middles of the edges between
// two neighboring diagonals are on one slanting line.
pub fn fewest_off_staircase(edges: [Place]) -> Int {
  rising = edges.map(((y, x)) => edges.count(edge => edge.0 - y != x - edge.1))
  falling = edges.map(((y, x)) => edges.count(edge => edge.0 - y != edge.1 - x))
  (rising + falling).min() else 0
}

// Returns the name of the first of the README's five rules that makes a cut obvious.
pub fn first_obvious_rule(places: [Place], first: [Place]) -> Text? {
  edges = seam(places, first)
  if is_symmetric(places) { return "symmetric" }
  if F64(most_in_line(edges)) > F64(2 * edges.size) / 3.0 { return "straight" }
  if F64(edges.size) < F64(places.size).sqrt() { return "neck" }
  if is_halving(places, first) { return "halving" }
  if fewest_off_staircase(edges) == 0 { return "diagonal" }
  none
}

pub fn is_obvious(places: [Place], first: [Place]) -> Bool {
  first_obvious_rule(places, first) is not none
}

// Returns each of the eight ways to turn a place, always in the same order.
fn turnings(place: Place) -> [Place; 8] {
  (y, x) = place
  [(y, x), (x, -y), (-y, -x), (-x, y), (y, -x), (-x, -y), (-y, x), (x, y)]
}

// A puzzle, as the places of its two pieces.
pub type Pieces = (List<Place>, List<Place>)

pub fn pieces(places: [Place], first: [Place]) -> Pieces {
  (copy first, places.filter(place => not first.has(place)))
}

pub fn are_near_copies(one: Pieces, other: Pieces) -> Bool {
  (small, large) = if one.0.size < other.0.size { (one, other) } else { (other, one) }
  0.75 <= F64(small.0.size) / F64(large.0.size) < 1.0
    and (lies_inside(small, large.0, large.1) or lies_inside(small, large.1, large.0))
}

// Tries every way to lay the first place of a puzzle in the first of two pieces.
pub fn lies_inside(small: Pieces, first: [Place], second: [Place]) -> Bool {
  start = small.0[0]
  for way in 0..8 {
    for to in first {
      fits = [(small.0[..], first), (small.1[..], second)].all(((inner, outer)) => {
        inner.all(place => {
          (down, right) = turnings((place.0 - start.0, place.1 - start.1))[way]
          outer.has((to.0 + down, to.1 + right))
        })
      })

      if fits { return true }
    }
  }

  false
}

// A movement, as where it takes these three places.
type Landing = List<Place>
const probes: List<Place> = [(0, 0), (0, 1), (1, 0)]

fn moved(landing: Landing, place: Place) -> Place {
  [origin, across, down] = landing else panic("a landing has three places")
  (
    origin.0 + place.1 * (across.0 - origin.0) + place.0 * (down.0 - origin.0),
    origin.1 + place.1 * (across.1 - origin.1) + place.0 * (down.1 - origin.1),
  )
}

// Returns every movement that takes one of the places to one of them.
fn movements_within(places: [Place]) -> Set<Landing> {
  var landings = Set<Landing>()
  for way in 0..8 {
    for from in places {
      for to in places {
        landings.add(probes.map(probe => {
          (down, right) = turnings((probe.0 - from.0, probe.1 - from.1))[way]
          (to.0 + down, to.1 + right)
        }))
      }
    }
  }

  landings
}

// Returns the size of the largest connected twins that a movement's forced squares make.
fn twin_size(places: [Place], landing: Landing) -> Int {
  has_twins =
    places.filter(place => moved(landing, place) != place and places.has(moved(landing, place)))

  // Such a movement forces nothing, so a piece may take either square of each pair that it reaches.
  if probes.all(probe => moved(landing, moved(landing, probe)) == probe) {
    return largest_group(has_twins, (a, b) => do_touch(a, b) or moved(landing, a) == b) / 2
  }

  // A square that nothing lands on is in A. What A lands on is in B, and what B lands on is in A.
  var is_in_a = Map<Place, Bool>(), known = -1
  while known < is_in_a.size {
    known = is_in_a.size
    for place in places {
      if places.first_where(source => moved(landing, source) == place) is some(source) {
        if is_in_a.get(source) is some(was_in_a) { is_in_a[place] = not was_in_a }
      } else {
        is_in_a[place] = true
      }
    }
  }

  largest_group(has_twins.filter(place => is_in_a.get(place) == true), do_touch)
}

fn largest_group(places: [Place], are_joined: fn(Place, Place) -> Bool) -> Int {
  var left = copy places, largest = 0
  while left.pop() is some(start) {
    var group: List<Place> = [start], done = 0
    while done < group.size {
      group.extend(left.filter(place => are_joined(group[done], place)))
      left.retain(place => not group.has(place))
      done += 1
    }

    largest = max(largest, group.size)
  }

  largest
}

// Counts a shape's guesses as the README describes them.
pub fn guesses(places: [Place]) -> Int {
  var leads = List<Landing>()
  for landing in movements_within(places) {
    size = twin_size(places, landing)
    covered = F64(2 * size) / F64(places.size)
    is_reverse_of_lead = leads.any(lead => landing.map(place => moved(lead, place)) == probes)
    if size >= 7 and 0.75 <= covered < 1.0 and not is_reverse_of_lead { leads.push(landing) }
  }

  leads.size + 1
}
