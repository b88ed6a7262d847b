# Cut It Into Twins

`twins` makes and solves puzzles in which a shape of grid squares has to be cut into two connected
pieces of identical shape. A piece may be turned or flipped over.

Build it with `stet build`, and copy `tmp/main` to a folder on your PATH as `twins`.

## Solving a shape
Draw it with `#` for each square, and `.` or a space for each gap. Name a file, or pipe it in.
A blank line ends the drawing, even if it has spaces, and squares after it are refused. So write `.`
for a row with no squares.

    $ printf '###\n###\n..#\n..#\n' > hook.txt
    $ twins solve hook.txt
    Unique solution. Every possible movement was checked.
    Grade: easy, 1 guess.

    ┌───────────┐
    │ A*  A   A │
    │   ┌───────┤
    │ A │ B   B*│
    └───┴───┐   │
            │ B │
            │   │
            │ B │
            └───┘
    Give A a quarter turn clockwise, and slide it so that A* lands on B*.

It shows up to 10 solutions, or `--max N`. `hint` gives one to three hints instead, and the third
draws a third of each piece.

    $ twins hint hook.txt --level 2
    Hint 1: One piece is a quarter turn from the other.
    Hint 2: The square at row 1, column 1 matches the one at row 2, column 3.

## Making puzzles
    $ twins make --count 12 --squares 30 --grade hard --seed 7 > booklet.txt
    $ twins make --bare | twins solve

A booklet has the puzzles, then their hints, then their solutions, and names the seed that makes it
again. `--bare` prints only the shapes, with a blank line after each, and if it chose the seed, it
writes `twins: seed N` to standard error. The default is one puzzle of 24 squares, of any grade.

If `make` can't find enough puzzles, it prints none. It says how many it found, and with which seed,
so the same options with that `--seed` and that `--count` print them.

Each puzzle has one solution, no holes and no obvious cut. A cut is obvious if:
- the shape is symmetric,
- over two thirds of the cut lies on one line,
- the cut is a neck that's shorter than the square root of the shape's area, or
- it halves over two thirds of the shape's rows, or over two thirds of its columns.

A row is halved if the left half of its squares is all in one piece, and the right half is all in
the other. Gaps don't count, so `A.AB..B` is halved, but `AAB`, `AAAB`, `ABBA` and `AA` aren't. A
column is the same, with top and bottom.

## Grades
Once you know the movement that carries one piece onto the other, the squares follow, so the
movement is what you have to guess. A false lead is a wrong movement whose forced squares still make
connected twins, of at least 7 squares each, that cover three quarters of the shape. A puzzle's
guesses are its false leads plus one: up to 9 is easy, up to 19 is medium, and more is hard.

## Exit codes and speed
It exits with 1 if there's no solution, no single solution to hint at, or too few puzzles to be
found. It exits with 2 for bad input or options, and with 3 if it can't write its output.

A puzzle of ordinary size takes about a millisecond. Time grows with the square of the size: about
half a second for 1,000 squares, and a minute for 10,000, most of which is grading. Few
large shapes are easy or medium, so finding one of 1,000 squares takes about ten seconds.

## What's proved
These hold for every shape and seed, whenever the code returns. That it does return is only tested.
So are reading the options and everything that's printed: the proofs stop at the cuts, puzzles and
hints, before they're put into words, numbers and pictures.

**Reading.** A drawing that's accepted gives a square for each `#`, and no others. A shape's squares
are always in reading order, and its rows and columns count from its own top and left. Shapes with
a blank line between them are never read as one. That a good drawing is accepted is only tested.

**Solving.**
- Each solution's pieces are connected through edges, match exactly and use every square once.
  The last two are checked for every candidate, as the solver runs.
- No solution is missed. If the solver says that it checked every movement, it has found every cut,
  under any rotation, reflection and shift. So a shape that it calls unique has no second solution,
  and one that it calls impossible has none.
- If it stops early, there really are more solutions than it was asked for.
- No cut is counted twice. Piece A always holds the shape's first square, so exchanging the colors
  never makes another.

**Making.** Each grown shape is checked as `make` runs, and dropped if it fails. Those checks are
proved to be enough:
- Every puzzle has exactly one solution, is in one part and has no holes.
- Its cut isn't obvious by any of the four rules above, and no other cut is refused as obvious.
- Unless `make` gives up, it has as many puzzles as were asked for, each of the right size, and with
  a count of guesses that has the right grade. The count itself, and where each grade begins, are
  only tested.

That `make` finds any puzzles, that it drops no good one, that none is a repeat, and when it gives
up are only tested.

**Hints.** They're only given for a shape's one solution, and what they say is true of it. One
movement of the kind in hint 1 carries piece A onto piece B, and pairs off the squares in hints 2
and 3. Hint 3's squares of A are a connected third of it, rounded up.

## What's only tested
Many tests compare the program with a slow model, in src/model.tests, that shares no code with it.
- **The solver,** on every shape that fits in 4×4, 3×5 or 2×7, and on twins of up to 24 squares. It
  also gives the published numbers of cuts of square boards.
- **Made puzzles:** their one solution at up to 24 squares, and holes, obvious cuts and repeats at
  up to 100. At 12 and 16 squares, `make` keeps just the shapes that the model does, and with a
  lower limit in place of its 5,000 misses, it gives up at exactly the same try.
- **Obvious cuts.** Grown shapes of 14 to 30 squares get the same verdict all eight ways up, and
  whichever piece is called A.
- **Guesses and grades,** on puzzles of 16 to 40 squares. The model shares the definition above, so
  nothing checks that people find a hard puzzle hard.
- **What's printed.** Verdicts, instructions, hints of every kind and the walls of pictures are read
  back and checked. Options, messages and exit codes are tested by example.
- **Seeds.** Each kind of `make` run is made again from its options and what it printed.
- **Time and memory.** The time to make a large puzzle of each grade, and the memory to solve a
  long, thin shape, have to stay under a limit.
