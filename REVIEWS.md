# Reviews

## 2027-01-09, at 1741253
**No bug found.**

### What was tried
- **Answers,** against a separate solver written for this review. It read back the pictures, hints
  and instructions of 900 puzzles from runs of three sizes, which also matched each size alone and
  `book --sort`. It agreed on every cut and `book` verdict of 3,000 random shapes, and on the guesses
  of 200 puzzles. Grades were the same all eight ways up.
- **Every shape in one part of up to 10 squares,** through `book`: just three are fit, all of 8.
- **Options:** empty, signed, huge and repeated sizes, and extreme seeds and counts. On 76 command
  lines with one size, the program answers as it did before it took several.
- **Lists:** CRLF, byte order marks, UTF-16, links, pipes, odd names, the same list twice and a
  booklet given as a list. Also closed input and output.
- **Large shapes:** blocks, strips, rings, combs and meshes of 4,000 to 10,000 squares. The slowest
  took 67 seconds, about what README.md says. All 369,050 cuts of an 8×8 board took 80.

### For the owner to decide
Each of these follows the ticket or README.md, but could hurt a studio.

1. **Should one booklet hold a puzzle and a slightly larger copy of it?** In
   `make --squares 24,26,28 --seed 2`, puzzle 3 is puzzle 2 with one more square on each piece. It
   has the same slide and the same cut, so solving one gives the other away. Of seeds 0 to 99 with
   those sizes, 27 give a shape that holds a smaller one whole, and none did with a different seed
   for each size. The ticket asks that each size bring what it gives alone with the same seed.
2. **Should appending to a published list be able to lose shapes?** Draw one puzzle in each of two
   files, with no blank line at the end. Publish each by README.md's
   `book picks.txt --avoid published.txt > booklet.txt && cat picks.txt >> published.txt`. The two
   drawings join into one, and from then on `book` and `make` print both again despite `--avoid`,
   with no warning. README.md says to check for the blank line, but nothing notices if you don't.
   Appending the output of `book --bare picks.txt` is safe.
3. **Should `--avoid` take several files?** `book picks.txt --avoid pub-*.txt` avoids only the first
   match, and puts the others' puzzles in the book. With two picks and two lists of three, it prints
   five puzzles, three of them published, and exits with 0. `make` refuses the same mistake.
4. **What should `make` say when a size that's given twice falls short?**
   `make --squares 12,12 --count 20 --seed 4` says "found 8 of 20 puzzles of 12 squares", though it
   found 28 and `--count 14` prints them all. README.md's advice leads to `--count 8`, which prints
   16 puzzles, and none of those eight. This goes with the open question in NOTES.md.
