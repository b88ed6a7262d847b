// The different cuts of one shape, in the order that they were found.
import ./cut { Cut }
import ./grid { Square }

pub spec fn have_same_squares(one: [Square], other: [Square]) -> Bool {
  (every square in one { other.has(square) }) and (every square in other { one.has(square) })
}

// Whether one of the cuts has these squares as its piece A.
pub spec fn includes(cuts: [Cut], piece: [Square]) -> Bool {
  any cut in cuts { have_same_squares(cut.squares(), piece) }
}

pub spec fn are_different(cuts: [Cut]) -> Bool {
  every i in 0..cuts.size {
    every j in 0..i { not have_same_squares(cuts[i].squares(), cuts[j].squares()) }
  }
}

// A cut's key is its piece A, sorted. The movement isn't part of it, since several movements give
// the same cut if a piece is symmetric.
pub type CutSet { pub readonly cuts: List<Cut>, keys: Set<List<Square>> }
  claim are_different(@cuts)
  claim @keys.size == @cuts.size
    and every i, cut in @cuts { @keys.keys()[i] == cut.squares().sorted() }

pub fn CutSet.new() -> CutSet {
  claim result.cuts.size == 0

  CutSet { cuts: [], keys: Set() }
}

pub fn CutSet.size(self) -> Int { @cuts.size }

// Adds a cut, unless one with the same pieces is already here.
pub fn CutSet.add(edit self, take cut: Cut) {
  claim identical(
    @cuts,
    if includes(old @cuts, (old cut).squares()) { old @cuts } else { old @cuts + [old cut] },
  )

  prove every known in @cuts {
    have_same_squares(known.squares(), cut.squares())
      == (known.squares().sorted() == cut.squares().sorted())
  } by {
    keys_tell_cuts_apart(known, cut)
  }

  if @keys.put(cut.piece.squares.keys().sorted()) { @cuts.push(cut) }
}

pub fn CutSet.add_all(edit self, other: CutSet) {
  claim every cut in @cuts {
    (any known in old @cuts { identical(cut, known) })
      or (any added in other.cuts { identical(cut, added) })
  }

  claim every piece: List<Square> {
    if includes(old @cuts, piece) or includes(other.cuts, piece) { includes(@cuts, piece) }
  }

  claim @cuts.size >= other.cuts.size

  for at, cut in other.cuts {
    invariant every i in 0..at { @keys.has(other.keys.keys()[i]) }
    invariant every i in 0..at { includes(@cuts, other.cuts[i].squares()) }
    invariant (old @cuts).size <= @cuts.size
      and every i, known in old @cuts { identical(@cuts[i], known) }

    @add(cut)
  }

  proof pigeonhole(other.keys.keys(), key => key, @keys.keys())
}

proof fn keys_tell_cuts_apart(one: Cut, other: Cut) {
  claim have_same_squares(one.squares(), other.squares())
    == (one.squares().sorted() == other.squares().sorted())

  a = one.squares().sorted()
  b = other.squares().sorted()
  permutation_distinct(b, other.squares(), square => square)
  if have_same_squares(one.squares(), other.squares()) {
    prove have_same_squares(a, b)
    same_members_sorted(a, b, (x, y) => x < y)
  }
}
