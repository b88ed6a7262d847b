# Cut It Into Twins

`twins` makes and solves puzzles in which a shape of grid squares has to be cut into two connected
pieces of identical shape. A piece may be turned or flipped over.

Build it with `stet build`, and copy `tmp/main` to a folder on your PATH as `twins`.

## Solving a shape
Draw it with `#` for each square, and `.` or a space for each gap. Name a file, or pipe it in.
A blank line ends the drawing, even if it has spaces, and squares after it are refused. So write `.`
for a row with no squares.

    $ printf '###\n###\n..#\n..#\n' > hook.txt
    $ twins solve hook.txt
    Unique solution. Every possible movement was checked.
    Grade: easy, 1 guess.

    ┌───────────┐
    │ A*  A   A │
    │   ┌───────┤
    │ A │ B   B*│
    └───┴───┐   │
            │ B │
            │   │
            │ B │
            └───┘
    Give A a quarter turn clockwise, and slide it so that A* lands on B*.

It shows up to 10 solutions, or `--max N`. `hint` gives one to three hints instead, and the third
draws a third of each piece.

    $ twins hint hook.txt --level 2
    Hint 1: One piece is a quarter turn from the other.
    Hint 2: The square at row 1, column 1 matches the one at row 2, column 3.

## Making puzzles
    $ twins make --count 12 --squares 30 --grade hard --seed 7 > booklet.txt
    $ twins make --squares 16,24,30 --count 4 --seed 7 > growing.txt
    $ twins make --bare | twins solve

A booklet has the puzzles, then their hints, then their solutions, and names the seed that makes it
again. `--bare` prints only the shapes, with a blank line after each, and if it chose the seed, it
writes `twins: seed N` to standard error. The default is one puzzle of 24 squares, of any grade.

`--squares` takes one size or several, with commas between them and no spaces. Each is an even
number, at least 8. They make one booklet, in the order given, and `--count` is the number for each,
so growing.txt has twelve puzzles. Each size brings the puzzles that it gives alone, with the same
seed, grade and lists, less any near copies. But a size that's given again, as in `16,24,16`, brings
the seed's next puzzles of that size, so that none is printed twice.

Two puzzles of different sizes are near copies if the smaller has at least three quarters of the
larger's squares, and can be slid, turned or flipped so that its pieces lie one inside each of the
larger's pieces. Solving one would give the other away. So `make` leaves out a near copy of any
puzzle that's already in the booklet, and the seed's next one takes its place. Near copies of
avoided shapes are allowed, and `book` accepts near copies.

If `make` can't find enough puzzles, it prints none. It says how many it found, and with which seed,
so the same options with that `--seed` and that `--count` print them. With several sizes, it names
the first that falls short and counts only its puzzles, so a later one may need a lower count. A
lower count can also change which puzzles are left out as near copies.

Each puzzle has one solution, no holes and no obvious cut. A cut is obvious if:
- the shape is symmetric,
- over two thirds of the cut lies on one line,
- the cut is a neck that's shorter than the square root of the shape's area,
- it halves over two thirds of the shape's rows, or over two thirds of its columns, or
- it's a plain staircase: every edge lies between the same two neighboring diagonals of squares,
  slanting either way. One edge elsewhere is enough to pass.

A row is halved if the left half of its squares is all in one piece, and the right half is all in
the other. Gaps don't count, so `A.AB..B` is halved, but `AAB`, `AAAB`, `ABBA` and `AA` aren't. A
column is the same, with top and bottom.

## Making a book from chosen shapes
    $ twins book favorites.txt by-hand.txt --sort > booklet.txt

A list is any number of drawings, with blank lines between them, such as `--bare` prints. One with
no squares is passed over. `book` reads its lists in order, or standard input for `-` or no file,
and prints their booklet, with each shape the way up that it was drawn. Sizes and grades may be
mixed, and holes are allowed. `--sort` puts the fewest guesses first, and ties keep their order.
`--bare` prints only the shapes, after the same checks.

If any shape is unfit, `book` prints nothing. It names each one on standard error, by the line of
its first square, with the first of these reasons that applies:

    twins: picks.txt, line 1: no solution
    twins: picks.txt, line 3: several solutions
    twins: picks.txt, line 6: obvious cut: neck
    twins: picks.txt, line 14: published at 2026.txt, line 52
    twins: picks.txt, line 29: repeats picks.txt, line 22

An obvious cut is `symmetric`, `straight`, `neck`, `halving` or `diagonal`, by the first of the five
rules that applies. Pieces that don't touch have a neck, and no straight cut.

## Never publishing a puzzle twice
    $ twins make --count 50 --bare --avoid published.txt > picks.txt
    $ twins book picks.txt --avoid published.txt > booklet.txt &&
        twins book picks.txt --bare >> published.txt

`--avoid FILE` names a list of published shapes, and may be given any number of times. `make` leaves
them out and `book` refuses them, however they're slid, turned or flipped. The list may be empty, or
have repeats, or shapes with several solutions or an obvious cut, but it has to exist. `twins` never
writes to it. Append what `book --bare` prints, which always ends with a blank line. If you edit the
list by hand, leave one at its end.

Two drawings with no blank line between them, or only a row of periods, are read as one shape, and
neither would be kept out. So `make` and `book` print nothing if an avoided list holds a shape with
no solution, and name the first:

    twins: published.txt, line 7: no solution, so the list may be damaged

Damage that leaves a solvable shape goes unnoticed, and lets the puzzles in it out again.

Each avoided list needs its own `--avoid`, and a book's own lists come before the first. `book`
refuses a file or `-` after one, so `--avoid pub-*.txt` can't put a published list in the book.

A seed gives the same puzzles in the same order, less the listed ones, and the next ones fill the
count. With several sizes, that can change which are left out as near copies. So to make a run
again, you need its lists as they were.

## Grades
Once you know the movement that carries one piece onto the other, the squares follow, so the
movement is what you have to guess. A false lead is a wrong movement whose forced squares still make
connected twins, of at least 7 squares each, that cover three quarters of the shape. A puzzle's
guesses are its false leads plus one: up to 9 is easy, up to 19 is medium, and more is hard.

## Exit codes and speed
It exits with 1 if there's no solution, no single solution to hint at, too few puzzles to be found,
or an unfit shape in a book. It exits with 2 for bad input or options, which includes a list that
can't be read, a damaged avoided list and a book with no shapes, and with 3 if it can't write its
output.

A puzzle of ordinary size takes about a millisecond. Time grows with the square of the size: about
half a second for 1,000 squares, and a minute for 10,000, most of which is grading. Few
large shapes are easy or medium, so finding one of 1,000 squares takes about ten seconds.

Avoiding 50,000 shapes of 24 squares adds about two seconds and 120 MB. But if they came from the
seed that you give, `make` has to find them all again before it reaches new ones, which takes as
long as it did the first time: about 12 seconds for 10,000, and minutes for 40,000. So use a new
seed. A size that's given again has to find its earlier puzzles again in the same way.

A hundred puzzles each of 24, 26 and 28 squares take under a second, and a thousand each take about
twelve. Small sizes that are close have many near copies, so a hundred each of 14, 16 and 18 take
about four.

## What's proved
The rules below hold for every shape and seed. They all rely on four things that are only tested:
- that `twins` finishes, and doesn't crash,
- that it follows its options, and reads every list that you name, including those for `--avoid`,
- that guesses are counted correctly, and that each grade begins where it should, and
- that what's printed is right. The proofs stop at the cuts, puzzles and hints, before they're put
  into words, numbers and pictures.

**Reading.** A drawing that's accepted gives a square for each `#`, and no others. A shape's squares
are always in reading order, and its rows and columns count from its own top and left. Shapes with
a blank line between them are never read as one. That a good drawing is accepted is only tested.

A list that's accepted gives a shape for each drawing that has a square, and no other shapes. That
it gives each just once, in order and with the right line number, is only tested.

No puzzle is printed if a shape that was read from an avoided list has no solution, and a list is
only called damaged if one has none. That the message names the first is only tested.

**Solving.**
- Each solution's pieces are connected through edges, match exactly and use every square once.
  The solver checks the match and the squares of every cut as it runs.
- No solution is missed. If the solver says that it checked every movement, it has found every cut,
  under any rotation, reflection and shift. So a shape that it calls unique has no second solution,
  and one that it calls impossible has none.
- If it stops early, there really are more solutions than `--max`.
- No cut is counted twice. Piece A always holds the shape's first square, so exchanging the colors
  never makes another.

**Making.** Each grown shape is checked as `make` runs, and dropped if it fails. Those checks are
proved to be enough:
- Every puzzle has exactly one solution, is in one part and has no holes.
- Its cut isn't obvious by any of the five rules above, and no other cut is refused as obvious.
- No puzzle is the same as another in the run, or as an avoided shape, however it's slid, turned or
  flipped.
- No two puzzles in the run are near copies, and no other pair is taken for near copies.
- Unless `make` gives up, it has the full count of every size, in the order given.
- If you ask for a grade, every puzzle has it.

That `make` finds any puzzles, that it drops no good one, that each size brings what it gives alone
less its near copies, and when and at which size it gives up are only tested.

**Books.**
- A book that's accepted has a puzzle for each shape that was read, the same way up, and no other.
  Sorting only changes their order, to the fewest guesses first.
- Each has exactly one solution and no obvious cut, and isn't the same as another in the book, or as
  an avoided shape.
- Once its shapes are read, a book is only refused if one of them is unfit. Each shape that's named
  really has no solution, several solutions or an obvious cut, or is the same as an avoided or an
  earlier one.

It's only tested that every unfit shape is named, that its message gives the first reason that
applies and the first place where the shape appeared, and that sorting keeps ties in order.

**Hints.** They're only given for a shape's one solution, and what they say is true of it. One
movement of the kind in hint 1 carries piece A onto piece B, and pairs off the squares in hints 2
and 3. Hint 3's squares of A are a connected third of it, rounded up.

## What's only tested
Many tests compare the program with a slow model, in src/model.tests, that shares no code with it.
- **The solver,** on every shape that fits in 4×4, 3×5 or 2×7, and on twins of up to 24 squares. It
  also gives the published numbers of cuts of square boards.
- **Made puzzles:** their one solution at up to 24 squares, and holes, obvious cuts and repeats at
  up to 100. At 12 and 16 squares, `make` keeps just the shapes that the model does, and with a
  lower limit in place of its 5,000 misses, it gives up at exactly the same try.
- **Several sizes.** A run is compared with a run of each size alone, less the puzzles that the
  model calls near copies. A near copy counts as found toward giving up. A size that's given again
  carries on with the model's next puzzles.
- **Avoided lists.** At 12 and 16 squares, a list takes out just its own puzzles, and `make` gives
  up at the same try as without it. Lists that are damaged in five ways are refused at the first
  shape that the model can't cut.
- **Books.** 200 books of small shapes, picked and turned at random, get the model's verdicts.
- **Obvious cuts.** Grown shapes of 14 to 30 squares get the same verdict all eight ways up, and
  whichever piece is called A.
- **Guesses and grades,** on puzzles of 16 to 40 squares. The model shares the definition above, so
  nothing checks that people find a hard puzzle hard.
- **What's printed.** Verdicts, instructions, hints of every kind and the walls of pictures are read
  back and checked. Options, messages and exit codes are tested by example, and also on drawn orders
  of `book`'s arguments, and on hundreds of good and bad values of `--squares`.
- **Seeds.** Each kind of `make` run is made again from its options and what it printed.
- **Time and memory.** The time to make a large puzzle of each grade or to avoid 50,000 shapes, and
  the memory to solve a long, thin shape, have to stay under a limit.
