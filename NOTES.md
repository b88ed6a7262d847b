# Notes

## Open questions about the spec
- **What is a guess?** Once a movement is chosen, the squares are nearly always forced, so the
  guessing is in choosing the movement. The grade counts the wrong movements that look right for
  a long time. Nobody has timed people against these grades.
- **What is an obvious cut?** Taken to be a straight one, a short one, or any cut of a symmetric
  shape.
- **May a piece be flipped over?** Yes, since the spec lists reflections.

## Rules that must always hold
1. Each piece of a solution is connected through edges.
2. The two pieces match exactly, and use every square of the shape once.
3. A puzzle is called unique, or impossible, only after every movement has been checked, so no
   other solution exists.
4. The same cut is never counted twice, whether its colors are exchanged or another movement
   gives it too.
5. Every puzzle that is made has exactly one solution, and its cut isn't obvious.
6. A hint is always true of the solution.
