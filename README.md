# Cut It Into Twins

`twins` makes booklets of puzzles for a puzzle studio. Each puzzle is a shape of grid squares, which
the reader has to cut into two connected pieces of identical shape. A piece may be turned or flipped
over. `twins` also keeps a studio from publishing a puzzle twice, and solves shapes that you draw.

Build it with `stet build`, and copy `tmp/main` to a folder on your PATH as `twins`. Each example
below runs as shown, in an empty folder.

## Making a booklet and recording it as published
    $ touch published.txt
    $ twins make --count 12 --bare --avoid published.txt > picks.txt
    $ twins book picks.txt --avoid published.txt > booklet.txt &&
        twins book picks.txt --bare >> published.txt

1. `touch` creates the list of published shapes, if there isn't one yet.
2. `make` writes twelve shapes that aren't in that list to picks.txt, and tells you which seed it
   chose. You can delete any that you don't like, or draw more.
3. `book` checks the shapes and writes booklet.txt, which has the puzzles, then their hints, and
   then their solutions. If that succeeds, the last command adds the shapes to published.txt.

Run the same commands for the next booklet, and it will have none of these puzzles.

## Drawings and lists
Draw a shape with `#` for each square, and `.` or a space for each gap. A blank line ends the
drawing, even if it has spaces, so write `.` for a row with no squares.

A list is any number of drawings, with blank lines between them. A drawing with no squares is passed
over. With `--bare`, `make` and `book` print a list in place of a booklet. It has a blank line after
every shape, even the last, so it's safe to append to.

## Making puzzles
    $ twins make --count 12 --squares 30 --grade hard --seed 7 > booklet.txt
    $ twins make --squares 16,24,30 --count 4 --seed 7 > growing.txt

`make` grows shapes at random, and keeps those that have one solution, no holes and no obvious cut.
By default it prints a booklet of one puzzle of 24 squares, of any grade.

The same options, seed and avoided lists always give the same puzzles. A booklet names its seed. If
`make --bare` chooses the seed, it writes `twins: seed N` to standard error.

`--squares` takes one size or several, with commas between them and no spaces. Each is an even
number, at least 8. They make one booklet, in the order given, and `--count` is the number for each,
so growing.txt has twelve puzzles. Each size brings the puzzles that it gives alone, less any near
copies of puzzles that are already in the booklet. A size that's given again, as in `16,24,16`,
brings the seed's next puzzles of that size. Whenever a puzzle is left out, the seed's next one
takes its place.

If `make` can't find enough puzzles, it gives up and prints none. It says how many it found and with
which seed, and with several sizes it names the first that fell short. For one size, the same
options with that `--seed` and that `--count` print the puzzles that it found.

## Making a booklet from chosen shapes
    $ twins make --count 3 --seed 1 --bare > favorites.txt
    $ printf '###\n###\n..#\n..#\n' > by-hand.txt
    $ twins book favorites.txt by-hand.txt --sort > booklet.txt

`book` reads its lists in order, or standard input for `-` or no file, and prints their booklet,
with each shape the way up that it was drawn. Sizes and grades may be mixed, and holes and near
copies are allowed. `--sort` puts the fewest guesses first, and ties keep their order.

If any shape is unfit, `book` prints nothing, even with `--bare`. It names each unfit shape on
standard error, in the order read, by the line of its first square.

    $ printf '###\n\n####\n.##.\n' > picks.txt
    $ twins book picks.txt
    twins: picks.txt, line 1: no solution
    twins: picks.txt, line 3: obvious cut: symmetric

It gives the first of these reasons that applies: the shape has no solution, has several solutions,
has an obvious cut, is published in an avoided list, or repeats an earlier shape. For an obvious cut
it names the first rule that applies, and for the last two it says where the shape first appeared.

## Avoiding published shapes
`--avoid FILE` names a list of published shapes. `make` leaves them out and `book` refuses them,
however they're slid, turned or flipped, though near copies of them are allowed. The list has to
exist, and `twins` never writes to it. It may be empty, or have repeats, or have shapes with several
solutions or an obvious cut.

You can avoid any number of lists, each with its own `--avoid`. A book's own lists come first, and
`book` refuses a file or `-` after an `--avoid`, so that `--avoid pub-*.txt` can't put a published
list in the book.

If you edit a list by hand, leave a blank line at its end. Two drawings with no blank line between
them, or only a row of periods, are read as one shape, and neither would be kept out. So if an
avoided list holds a shape with no solution, `make` and `book` print nothing, and name the first
such shape.

    $ printf '##\n##\n###\n' > published.txt
    $ twins make --avoid published.txt
    twins: published.txt, line 1: no solution, so the list may be damaged

## Solving a shape
`solve` and `hint` read one drawing, from a file or from standard input, and refuse a second. They
don't mind an obvious cut.

    $ printf '###\n###\n..#\n..#\n' > hook.txt
    $ twins solve hook.txt
    Unique solution. Every possible movement was checked.
    Grade: easy, 1 guess.

    ┌───────────┐
    │ A*  A   A │
    │   ┌───────┤
    │ A │ B   B*│
    └───┴───┐   │
            │ B │
            │   │
            │ B │
            └───┘
    Give A a quarter turn clockwise, and slide it so that A* lands on B*.
    $ twins hint hook.txt --level 2
    Hint 1: One piece is a quarter turn from the other.
    Hint 2: The square at row 1, column 1 matches the one at row 2, column 3.

`solve` shows up to 10 solutions, or as many as `--max N` says. Only a shape with one solution gets
a grade or hints. `hint` gives one to three hints, and the third draws a third of each piece. Rows
and columns count from the shape's own top and left, whatever margin was drawn.

## How puzzles are judged
**Obvious cuts.** A cut is obvious by any of these five rules:
1. `symmetric`: The shape is symmetric.
2. `straight`: Over two thirds of the cut lies on one line.
3. `neck`: The cut is shorter than the square root of the shape's area. Pieces that don't touch have
   a neck, and no straight cut.
4. `halving`: The cut halves over two thirds of the shape's rows, or over two thirds of its columns.
5. `diagonal`: The cut is a plain staircase, with every edge between the same two neighboring
   diagonals of squares, slanting either way. One edge elsewhere is enough to pass.

A row is halved if the left half of its squares is all in one piece, and the right half is all in
the other. Gaps don't count, so `A.AB..B` is halved, but `AAB`, `AAAB`, `ABBA` and `AA` aren't. A
column is the same, with top and bottom.

**Near copies.** Two puzzles of different sizes are near copies if the smaller has at least three
quarters of the larger's squares, and can be slid, turned or flipped so that its pieces lie one
inside each of the larger's pieces. Solving one would give the other away.

**Grades.** Once you know the movement that carries one piece onto the other, the squares follow, so
the movement is what you have to guess. A false lead is a wrong movement whose forced squares still
make connected twins, of at least 7 squares each, that cover three quarters of the shape. A puzzle's
guesses are its false leads plus one: up to 9 is easy, up to 19 is medium, and more is hard.

## Limits
- **Small puzzles are scarce.** `make` finds only two of 8 squares, and none of 10. Hard puzzles are
  scarce below 24 squares, and another seed may find more.
- **Small, close sizes may fall short if the larger come first,** since they have many near copies.
  With `--count 100 --seed 2`, the sizes `18,16,14` give up, and `14,16,18` don't.
- **With several sizes, the count in the message for giving up is only a guide.** It's for the size
  that fell short, and a later size may need a lower count. When a size that's given again falls
  short, the message counts only the puzzles of that turn. Changing the count, or an avoided list,
  can also change which puzzles are left out as near copies.
- **Not all damage to a list is noticed.** Damage that leaves a solvable shape lets the puzzles in
  it out again.
- **Long avoided lists are slow.** Reading 50,000 shapes of 24 squares takes about two seconds and
  120 MB. `make` also has to find each listed puzzle that its seed gives before it can pass over it,
  as it does the earlier puzzles of a size that's given again. With the seed that made the list,
  that takes about 12 seconds for 10,000 shapes, and minutes for 40,000, so use a new seed. But a
  list of tens of thousands can be slow with a new seed too, above all with `--grade`. Avoiding
  51,000 made shapes, 50 medium puzzles took 27 seconds.
- **Large shapes are slow.** A puzzle of ordinary size takes about a millisecond, but the time grows
  with the square of the size. It's about half a second for 1,000 squares, and a minute for 10,000,
  most of which is grading. Few large shapes are easy or medium, so finding one of 1,000 squares
  takes about ten seconds.
- **Large booklets of close sizes take longer.** A hundred puzzles each of 24, 26 and 28 squares
  take under a second, and a thousand each take about twelve. A hundred each of 14, 16 and 18 take
  about four.

## Exit codes
| Code | Meaning |
|-|-|
| 0 | The command succeeded. |
| 1 | There's no solution, or no single one to hint at, or `make` gave up, or a shape is unfit. |
| 2 | An option or the input is bad, such as a missing or damaged list, or a book with no shapes. |
| 3 | The output couldn't be written. |

## What's proved
These rules hold for every shape and seed. They're about the shapes, cuts, puzzles and hints that
`twins` works out, and they rely on the first four things under "What's only tested".

**Reading.**
- A drawing that's accepted gives a square for each `#`, and no others. A shape's squares are in
  reading order, and its rows and columns count from its own top and left.
- Shapes with a blank line between them are never read as one.
- A list that's accepted gives a shape for each drawing that has a square, and no other shapes.
- No puzzle is printed if a shape that was read from an avoided list has no solution, and a list is
  only called damaged if one has none.

**Solving.**
- Each solution's pieces are connected through edges, match exactly and use every square once.
  The solver checks the match and the squares of every cut as it runs.
- No solution is missed. If the solver says that it checked every movement, it has found every cut,
  under any rotation, reflection and shift. So a shape that it calls unique has no second solution,
  and one that it calls impossible has none.
- If it stops early, there really are more solutions than `--max`.
- No cut is counted twice. Piece A always holds the shape's first square, so exchanging the colors
  never makes another.

**Making.** Each grown shape is checked as `make` runs, and dropped if it fails. Those checks are
proved to be enough:
- Every puzzle has exactly one solution, is in one part and has no holes.
- Its cut isn't obvious by any of the five rules, and no other cut is refused as obvious.
- No puzzle is the same as another in the run, or as an avoided shape, however it's slid, turned or
  flipped.
- No two puzzles in the run are near copies, and no other pair is taken for near copies.
- Unless `make` gives up, it has the full count of every size, in the order given.
- If you ask for a grade, every puzzle has it.

**Books.**
- A book that's accepted has a puzzle for each shape that was read, the same way up, and no other.
  Sorting only changes their order, to the fewest guesses first.
- Each has exactly one solution and no obvious cut, and isn't the same as another in the book, or as
  an avoided shape.
- Once its lists are accepted, a book is only refused if one of its shapes is unfit. Each shape
  that's named really has no solution, several solutions or an obvious cut, or is the same as an
  avoided or an earlier one.

**Hints.** They're only given for a shape's one solution, and what they say is true of it. One
movement of the kind in hint 1 carries piece A onto piece B, and pairs off the squares in hints 2
and 3. Hint 3's squares of A are a connected third of it, rounded up.

## What's only tested
- `twins` finishes, and doesn't crash.
- It follows its options, and reads every list that you name, including those for `--avoid`.
- Guesses are counted correctly, and each grade begins where it should. Nothing checks that people
  find a hard puzzle hard.
- The words, numbers and pictures that it prints are right, and so are its exit codes.
- A good drawing is accepted. A list gives each shape just once, in order and with the right line
  number, and the message about a damaged list names its first shape with no solution.
- `make` finds puzzles, and drops no good one. Each size brings what it gives alone, less near
  copies and avoided shapes. It gives up at the right try and the right size.
- A run of `make` can be made again from its options, its lists and what it printed.
- `book` names every unfit shape, with the first reason that applies and the first place where the
  shape appeared. Sorting keeps ties in order.
- Making a large puzzle of each grade and avoiding 50,000 shapes stay under a time limit, and
  solving a long, thin shape stays under a memory limit.

Many tests compare the program with a slow model that shares no code with it. They try the solver on
every shape that fits in 4×4, 3×5 or 2×7, made puzzles of up to 100 squares, guesses at 16 to 40
squares, and 200 random books. Others read back the printed verdicts, hints and pictures.

## Working on the code
Run `stet test --fix` after an edit. Before a change lands, `stet prove --thorough` and
`stet test --thorough --scripts` have to pass. NOTES.md has the rules that a change has to keep.

| Where | What's there |
|-|-|
| src/main.stet | The command line, and all reading and printing |
| src/puzzle.stet | What a puzzle is, for both src/maker.stet and src/book.stet |
| src/solver.stet | The search for cuts |
| src/*_rules.stet | The rules for obvious cuts and near copies, as the claims state them |
| src/proofs/ | The longer proofs |
| src/*.tests | Each module's tests, the slow model in model.tests, and shared helpers |
| src/end_to_end/ | Tests of whole commands, with a file for each topic |
| test/run.sh | Tests of the built program, on large inputs and a real disk |
