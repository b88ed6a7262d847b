# Notes

## Open questions about the spec
None.

## Rules that must always hold
1. Each piece of a solution is connected through edges.
2. The two pieces match exactly, and use every square of the shape once.
3. A puzzle is called unique, or impossible, only after every movement has been checked, so no
   other solution exists.
4. The same cut is never counted twice, whether its colors are exchanged or another movement
   gives it too.
5. Every puzzle that `make` or `book` prints has exactly one solution, and its cut isn't obvious by
   any of README.md's five rules. No other cut is refused as obvious.
6. A hint is always true of the solution.
7. A shape's squares are in reading order, from row 0 and column 0. The hints and pictures rely on
   it.
8. Shapes with a blank line between them are never read as one.
9. Whether a cut is obvious doesn't depend on which way up the shape is, or on which piece is
   called A.
10. Every run of `make` that prints puzzles or gives up can be made again from its options, the
    same lists and what it printed.
11. Neither `make` nor `book` ever prints a shape that's in an avoided list, or the same shape
    twice, however it's slid, turned or flipped.
12. A `book` that succeeds has every shape that it was given, and no other.
13. A list that can't be read is never taken for empty, and no list is ever written to.
14. A `make` that succeeds has the full count for every size given, in that order.
15. Nothing is printed if an avoided list holds a shape with no solution.
16. No run of `make` prints two puzzles that are near copies, as README.md defines them.

## Other rules
- A guess is what README.md says it is, under Grades, and a piece may be flipped over.
- A grade doesn't allow for size. It counts guesses, and the studio chooses the size separately.
- A shape to be solved may have holes, or be in separate parts. Only its two pieces have to be
  connected.
- Rows and columns in a hint count from the shape's own top and left, whatever margin was drawn.
- If several movements give the same cut, the first is described: a slide, then a rotation, then a
  flip.
- Only a shape with one solution gets a grade or hints. A grade doesn't depend on which way up the
  shape is.
- A movement and its reverse are one false lead. A movement that is its own reverse forces no
  squares, so its twins are the largest that it allows.
- A shape of up to 14 squares is always easy, since it's too small to have a false lead.
- Only `make` and `book` refuse an obvious cut. `solve` and `hint` treat such a shape like any
  other.
- Pieces that don't touch have a neck, and no straight cut.
- `make` takes even sizes of 8 or more. It finds only two puzzles of 8 squares, and none of 10.
- A size that's given again is made as if its earlier puzzles were in an avoided list. If it falls
  short, the message doesn't count those.
- Every bad value of `--squares`, alone or among several, gets the same message, which says how to
  write a good one. If the next argument looks like an option, the value is missing, and not bad.
- If `--squares` itself is given twice, the last one is used.
- `make` counts a gap as a hole even if it's open at a corner.
- `make` gives up after 5,000 tries in a row that bring no new puzzle, even if a few remain. The
  count starts again for each size. It never prints a short booklet.
- A shape that's refused as obvious counts toward giving up, whichever of the five rules refuses it.
- Toward giving up, a puzzle that's left out only for being listed or a near copy counts as found,
  the first time that it comes up. Any shape that isn't a puzzle, or has the wrong grade, is a miss.
- Only a puzzle that's in the booklet keeps its near copies out. One that was itself left out
  doesn't.
- `make --bare` names a seed that it chose before it prints any shapes. If it can't write the seed,
  it prints none, and exits with 3. No other `make` that succeeds writes to standard error.
- `--bare` prints a blank line after every shape, even the last.
- `book` names every unfit shape, in the order read, with the first reason that applies: no
  solution, several solutions, an obvious cut, published, repeated.
- A file or `-` after an `--avoid` is refused before any list is read, even if it follows `--`. Only
  the first is named.
- All lists are read before any shape is judged: the avoided ones first, and then the book's. Only
  the first bad input is reported. So a list that can't be read, or a book with no shapes, is
  reported ahead of a damaged avoided list, and that ahead of any unfit shape.
- `--avoid` takes a file, and not `-`. A second `-` for `book` reads what's left of standard input,
  which is nothing.
- A byte order mark may begin a list. Anywhere else, it's an unknown symbol.
