# Reviews

## 2027-01-09, at 1741253
**No bug found.**

### What was tried
- **Answers,** against a separate solver written for this review. It read back the pictures, hints
  and instructions of 900 puzzles from runs of three sizes, which also matched each size alone and
  `book --sort`. It agreed on every cut and `book` verdict of 3,000 random shapes, and on the guesses
  of 200 puzzles. Grades were the same all eight ways up.
- **Every shape in one part of up to 10 squares,** through `book`: just three are fit, all of 8.
- **Options:** empty, signed, huge and repeated sizes, and extreme seeds and counts. On 76 command
  lines with one size, the program answers as it did before it took several.
- **Lists:** CRLF, byte order marks, UTF-16, links, pipes, odd names, the same list twice and a
  booklet given as a list. Also closed input and output.
- **Large shapes:** blocks, strips, rings, combs and meshes of 4,000 to 10,000 squares. The slowest
  took 67 seconds, about what README.md says. All 369,050 cuts of an 8×8 board took 80.

### For the owner to decide
Each of these follows the ticket or README.md, but could hurt a studio.

1. **Should one booklet hold a puzzle and a slightly larger copy of it?** In
   `make --squares 24,26,28 --seed 2`, puzzle 3 is puzzle 2 with one more square on each piece. It
   has the same slide and the same cut, so solving one gives the other away. Of seeds 0 to 99 with
   those sizes, 27 give a shape that holds a smaller one whole, and none did with a different seed
   for each size. The ticket asks that each size bring what it gives alone with the same seed.
2. **Should appending to a published list be able to lose shapes?** Draw one puzzle in each of two
   files, with no blank line at the end. Publish each by README.md's
   `book picks.txt --avoid published.txt > booklet.txt && cat picks.txt >> published.txt`. The two
   drawings join into one, and from then on `book` and `make` print both again despite `--avoid`,
   with no warning. README.md says to check for the blank line, but nothing notices if you don't.
   Appending the output of `book --bare picks.txt` is safe.
3. **Should `--avoid` take several files?** `book picks.txt --avoid pub-*.txt` avoids only the first
   match, and puts the others' puzzles in the book. With two picks and two lists of three, it prints
   five puzzles, three of them published, and exits with 0. `make` refuses the same mistake.
4. **What should `make` say when a size that's given twice falls short?**
   `make --squares 12,12 --count 20 --seed 4` says "found 8 of 20 puzzles of 12 squares", though it
   found 28 and `--count 14` prints them all. README.md's advice leads to `--count 8`, which prints
   16 puzzles, and none of those eight. This goes with the open question in NOTES.md.

## 2027-01-09, at f0b9bc3
**No bug found.** This review looked where the one above didn't.

### What was tried
- **What `solve` and `hint` print,** for 5,000 random shapes of up to about 20 squares, against a
  search through every connected half. About 2,000 had pieces that don't touch, and 500 had several
  cuts. Every wall, corner, instruction and hint was read back. So was the verdict with `--max` just
  under, at and over the number of cuts, and the choice of movement when several give one cut.
- **Input and output:** a terminal, slow and non-blocking pipes, a file that can't grow, signals,
  and four runs writing to one list at once. Nothing was lost without an error.
- **Large runs of `make`:** up to 10,000 squares (90 seconds) and 50,000 puzzles (95 seconds). An
  easy or medium puzzle of 1,000 squares took from 2 to 37 seconds.
- **Other large shapes:** spirals, staircases, diamonds, checkerboards and pieces far apart, of
  about 1,000 and 4,000 squares. The slowest took 7 seconds.
- **Giving up,** with 100 seeds for each of six scarce sizes and grades. Wherever it had found some
  puzzles, README.md's advice printed them.

### For the owner to decide
Each of these follows README.md or NOTES.md, but could hurt a studio. The four above are still open.

5. **Is a cut that runs straight along a diagonal obvious?** The rule for straight cuts only counts
   a line between rows or columns, so a plain staircase passes, and may be graded hard. This is
   puzzle 3 of README.md's `make --count 12 --squares 30 --grade hard --seed 7`, with 23 guesses:

       ...A..
       AAAAA.
       AAAAB.
       AAABBB
       AABBB.
       .BBBB.
       .BBBB.

   One diagonal line parts the pieces in 68 of the puzzles of `make --count 500 --seed 1`, and in 62
   with `--grade hard`. That's about one in eight.
6. **Should `--avoid` warn of a listed shape that isn't a puzzle?** A blank line that's missing
   (question 2) isn't the only way to lose shapes. With `make --count 3 --seed 5 --bare > picks`,
   put a row of periods in place of each blank line, and `book picks --avoid` that copy prints all
   three. A rule of `#` just above a drawing, spaces between the squares, or a list that's cut short
   in a drawing also lets that puzzle out again, with exit code 0. README.md allows such shapes.
7. **Does the studio know how few hard puzzles the small sizes have?** Asked for 20 each, 100 seeds
   found just 20 different ones of 20 squares, and 21 of 22 squares, where 24 squares has over
   1,400. `make --squares 16,24,30 --grade hard --seed 7` finds none of 16. One seed may also stop
   well short: `--squares 22 --grade hard --count 13` gives up at 12 with seed 60, and succeeds with
   seed 1. The message suggests another size, grade or count, but not another seed.
8. **Should README.md say that a long list can be slow with a new seed too?** Different seeds find
   many of the same shapes. Append `make --count 20000 --bare` for seeds 1 to 4, which is 33,155
   different puzzles. Avoiding them takes `make --count 50 --grade medium --seed 99` from under a
   second to 40 seconds. With no grade it takes 3, which is about what README.md says.
