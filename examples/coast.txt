grid 4x3
nodes ann bob
field height from examples/coast.asc

ann: add height 0,0 4x2 5            # The sea stays as it is.
bob: set height 1,1 3x1 80           # One of these cells started at 75, so there the two agree.
ann: send bob
bob: show height
bob: pick height 0,0 4x3 1           # Each disputed cell gets its own adjusted number.
bob: write height tmp/corrected.asc
