# Cut It Into Twins

`twins` makes and solves puzzles in which a shape of grid squares has to be cut into two connected
pieces of identical shape. A piece may be turned or flipped over.

Build it with `stet build`, and copy `tmp/main` to a folder on your PATH as `twins`.

## Solving a shape
Draw it with `#` for each square, and `.` or a space for each gap. Name a file, or pipe it in.

    $ printf '###\n###\n..#\n..#\n' > hook.txt
    $ twins solve hook.txt
    Unique solution. Every possible movement was checked.
    Grade: easy, 1 guess.

    ┌───────────┐
    │ A*  A   A │
    │   ┌───────┤
    │ A │ B   B*│
    └───┴───┐   │
            │ B │
            │   │
            │ B │
            └───┘
    Give A a quarter turn clockwise, and slide it so that A* lands on B*.

It shows up to 10 solutions, or `--max N`. `hint` gives one to three hints instead, and the third
draws a third of each piece.

    $ twins hint hook.txt --level 2
    Hint 1: One piece is a quarter turn from the other.
    Hint 2: The square at row 1, column 1 matches the one at row 2, column 3.

## Making puzzles
    $ twins make --count 12 --squares 30 --grade hard --seed 7 > booklet.txt
    $ twins make --bare | twins solve

A booklet has the puzzles, then their hints, then their solutions, and names the seed that makes it
again. `--bare` prints only the shapes. The default is one puzzle of 24 squares, of any grade.

Each puzzle has one solution, no holes and no obvious cut. A cut is obvious if the shape is
symmetric, if over two thirds of the cut lies on one line, or if the cut is a neck that's shorter
than the square root of the shape's area.

## Grades
Once you know the movement that carries one piece onto the other, the squares follow, so the
movement is what you have to guess. A false lead is a wrong movement whose forced squares still make
connected twins, of at least 7 squares each, that cover three quarters of the shape. A puzzle's
guesses are its false leads plus one: up to 9 is easy, up to 19 is medium, and more is hard.

## Exit codes and speed
It exits with 1 if there's no solution, no single solution to hint at, or too few puzzles to be
found. It exits with 2 for bad input or options, and with 3 if it can't write its output.

A puzzle of ordinary size takes about a millisecond. Time grows with the square of the size: about
half a second for 1,000 squares, and a minute for 10,000, most of which is grading.

## What's proved
These hold for every shape, whenever the solver returns. That it does return is only tested.
- Each solution's pieces are connected through edges, match exactly and use every square once.
  The last two are checked for every candidate, as the solver runs.
- No solution is missed. If the solver says that it checked every movement, it has found every cut,
  under any rotation, reflection and shift. So a shape that it calls unique has no second solution,
  and one that it calls impossible has none.
- If it stops early, there really are more solutions than it was asked for.
- No cut is counted twice. Piece A always holds the shape's first square, so exchanging the colors
  never makes another.
- Every puzzle that's made has exactly one solution.

## What's only tested
Reading a drawing, the printed words and pictures, the hints, the grades, and that a new puzzle has
the size and grade that you asked for, has no holes, isn't obvious and isn't a repeat. The solver is
also compared with a brute-force one on every shape that fits in 4×4, 3×5 or 2×7, and with the
published numbers of cuts of square boards.
