# Notes

## Rules that must always hold
1. The two pieces of a solution are each connected through edges, match exactly, and use every
   square of the shape once.
2. A puzzle is called unique, or impossible, only after every movement has been checked, so no
   other solution exists.
3. The same cut is never counted twice, whether its colors are exchanged or another movement
   gives it too.
4. A hint is always true of the solution.
5. A shape's squares are in reading order, from row 0 and column 0. The hints and pictures rely on
   it.
6. Shapes with a blank line between them are never read as one.
7. Every puzzle that `make` or `book` prints has exactly one solution, and its cut isn't obvious by
   any of README.md's five rules. No other cut is refused as obvious. The verdict doesn't depend on
   which way up the shape is, or on which piece is called A.
8. Neither `make` nor `book` ever prints a shape that's in an avoided list, or the same shape twice,
   however it's slid, turned or flipped. No run of `make` prints two near copies.
9. Nothing is printed if a list can't be read, or if an avoided list holds a shape with no solution.
   No list is ever written to.
10. A `make` that succeeds has the full count for every size given, in that order. A `book` that
    succeeds has every shape that it was given, and no other.
11. Every run of `make` that prints puzzles or gives up can be made again from its options, the
    same lists and what it printed.

## Other rules
**Solving and grading**
- A shape to be solved may have holes, or be in separate parts. Only its two pieces have to be
  connected.
- If several movements give the same cut, the first is described: a slide, then a rotation, then a
  flip.
- A grade doesn't depend on which way up the shape is, and doesn't allow for its size. A shape of up
  to 14 squares is too small to have a false lead, so it's always easy.
- A movement and its reverse are one false lead. A movement that is its own reverse forces no
  squares, so its twins are the largest that it allows.

**Making**
- `make` counts a gap as a hole even if it's open at a corner.
- `make` gives up after 5,000 misses in a row, even if a few puzzles remain, and the count starts
  again at each size's turn. A try is a miss unless it brings a puzzle of the right grade that
  hasn't come up in that turn. So a puzzle that's left out only for being avoided, already in the
  booklet or a near copy isn't a miss, the first time that it comes up.
- `make --bare` names a seed that it chose before it prints any shapes. If it can't write the seed,
  it prints none, and exits with 3. No other `make` that succeeds writes to standard error.

**Options and lists**
- Every bad value of `--squares`, alone or among several, gets the same message, which says how to
  write a good one. If the next argument looks like an option, the value is missing, and not bad.
- If `--squares` itself is given twice, the last one is used.
- `--avoid` takes a file, and not `-`. A second `-` for `book` reads what's left of standard input,
  which is nothing.
- Only the first bad input is reported, in this order: a file or `-` after an `--avoid`, even if it
  follows `--`; an avoided list that can't be read; one of the book's own that can't be; a book with
  no shapes; and a damaged avoided list. Any of them is reported in place of a book's unfit shapes.
- A byte order mark may begin a list. Anywhere else, it's an unknown symbol.
