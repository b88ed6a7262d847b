// Makes a book from chosen shapes, if every one of them is fit to publish.
import ./catalog { Catalog, are_same }
import ./cut { Cut }
import ./puzzle { Flaw, Puzzle, fair_cut, has_no_repeats, has_none_of }
import ./shape { Shape }
import ./shape_list { Entry }

// The last two hold the first entry that has the same shape.
pub type Reason = flawed(Flaw) | published(Entry) | repeats(Entry)

pub data Unfit { entry: Entry, reason: Reason }

spec fn Unfit.is_justified(self, entries: [Entry], avoided: [Entry]) -> Bool {
  any at, entry in entries {
    identical(entry, @entry) and match @reason {
      :flawed(flaw) => flaw.is_true_of(entry.shape)
      :published(first) => are_same(entry.shape, first.shape)
        and any other in avoided { identical(other, first) }
      :repeats(first) => are_same(entry.shape, first.shape)
        and any i in 0..at { identical(entries[i], first) }
    }
  }
}

// Has every unfit shape, in the order that they were given.
pub data Refusal { unfit: List<Unfit> }

// Returns a puzzle for each entry, in order.
pub fn compile(entries: [Entry], avoided: [Entry]) -> List<Puzzle> {
  claim if succeeds {
    result.size == entries.size
      and every at, puzzle in result { identical(puzzle.shape, entries[at].shape) }
  }

  claim if succeeds {
    has_no_repeats(result) and has_none_of(result, avoided.map(entry => entry.shape))
  }

  // A book is only refused for reasons that are true.
  claim if fails Refusal(refusal) {
    refusal.unfit.size > 0 and every unfit in refusal.unfit { unfit.is_justified(entries, avoided) }
  }

  avoided_shapes = Catalog.of(avoided.map(entry => entry.shape))
  var earlier = Catalog(), puzzles = List<Puzzle>(), unfit = List<Unfit>()
  for at, entry in entries {
    invariant earlier.shapes.size == at
      and every i in 0..at { identical(earlier.shapes[i], entries[i].shape) }
    invariant if unfit.is_empty() {
      puzzles.size == at
        and every i, puzzle in puzzles { identical(puzzle.shape, entries[i].shape) }
    }

    published = avoided_shapes.find(entry.shape).map(first => avoided[first])
    repeated = earlier.find(entry.shape).map(first => entries[first])
    earlier.add(entry.shape)
    cut = fit_cut(entry.shape, published, repeated) catch reason {
      unfit.push(Unfit { entry, reason })
      continue
    }

    // Grading takes the most time, and a book that's refused needs no grades.
    if unfit.is_empty() { puzzles.push(Puzzle(entry.shape, cut)) }
  }

  if not unfit.is_empty() { fail Refusal { unfit } }
  puzzles
}

// Fails with the first reason that applies.
fn fit_cut(shape: Shape, published: Entry?, repeated: Entry?) -> Cut {
  cut = fair_cut(shape) catch flaw { fail Reason.flawed(flaw) }
  if published is some(first) { fail Reason.published(first) }
  if repeated is some(first) { fail Reason.repeats(first) }
  cut
}

// Puts the fewest guesses first. Ties keep their order.
pub fn sort(edit puzzles: List<Puzzle>) {
  claim is_permutation(puzzles, old puzzles)
  claim every at in 1..puzzles.size { puzzles[at - 1].guesses <= puzzles[at].guesses }

  puzzles.sort_by_int(puzzle => puzzle.guesses)
}
