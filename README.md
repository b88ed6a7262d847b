# Cut It Into Twins

`twins` makes and solves puzzles in which a shape of grid squares has to be cut into two connected
pieces of identical shape.
