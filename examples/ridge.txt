# Three developers correct the same hillside without hearing from each other.
grid 10x5
nodes ann bob cy
field height 100

ann: add height 0,0 6x3 20
bob: add height 3,1 5x3 5     # Where this overlaps ann's, the two add together.
cy: set height 5,2 5x3 80     # Where this overlaps theirs, it's kept as an alternative.

faults loss=30 repeat=20 delay=3 crash=5
run 20
sync
bob: show height

# bob settles one row in favor of its second value, and crashes before he can tell anyone.
bob: pick height 0,3 10x1 2
bob: crash
sync
ann: show height
ann: pieces height 4,2 3x2
